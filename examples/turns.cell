# Two robots take turns, so they can't crash. But the clamp opens again before the second has run.
watch clamp open
watch left moving
watch left gripper open
watch right moving
hazard crash: left moving, right moving
hazard drop: left moving, left gripper open
hazard pinch: clamp open, right moving

clamp: on
clamp: off
clamp: send closed to left
clamp: on
clamp: end

left: receive closed from clamp
left: on moving
left: off moving
left: on gripper open
left: send done to right
left: end

right: receive done from left
right: on
right: off
right: end
