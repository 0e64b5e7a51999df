# The same cell as safe.cell, but each robot says that it's parked before it has stopped.
watch clamp open
watch left moving
watch right moving
relay plc

clamp: on
clamp: off
clamp: send closed to plc
clamp: receive release from plc
clamp: on
clamp: off
clamp: end

plc: receive closed from clamp
plc: send go to left
plc: send go to right
plc: receive parked from left
plc: receive parked from right
plc: send release to clamp
plc: end

left: receive go from plc
left: on
left: send parked to plc
left: off
left: end

right: receive go from plc
right: on
right: send parked to plc
right: off
right: end
