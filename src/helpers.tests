import ./cell { Cell, Parser }

pub fn parse(text: [u8]) -> Cell {
  var parser = Parser.new()
  for line in text.split('\n') { parser.add_line(line) }
  parser.finish()
}
