watch clamp open
watch arm moving
clamp: on
clamp: off
clamp: send closed to arm
clamp: end
arm: receive closed from clamp
arm: on
arm: end
