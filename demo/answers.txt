patient
abroad
reward
planet
president
carpet
nowhere
stressed
abandon
lament
