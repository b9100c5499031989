# The Mill Lane Run
speed 48 to 5
speed 36 to 8      # through the village
speed 54 to 14

marks every 0.5
neutral 6 to 7     # the high street

early 2 cap 60
late 1 cap 60
