// The text of routes, logs and lists of delays that several tests use.
pub const delays_header = "ticket,car,km,seconds,decision\n"
pub const usual_tariffs = "early 2 cap 60\nlate 1 cap 60\n"

// On all of these routes, a mark is due every 100 seconds. The first three have four lines.
pub const four_km = "speed 36 to 4\nmarks every 1\n{usual_tariffs}"
pub const six_km = "speed 36 to 6\nmarks every 1\n{usual_tariffs}"
pub const twelve_km = "speed 36 to 12\nmarks every 1\n{usual_tariffs}"
pub const two_stages = "{four_km}restart at 2 every 60\n"

// The marks are due at 100, 200, 300 and 400 seconds, and the second is neutral.
pub const zoned_route = """
  speed 36 to 4
  marks every 1
  neutral 1.5 to 2.5
  early 2 cap 60
  late 1 cap 40
  """

// These logs score 0, 51 and 100 points on `zoned_route`.
pub const punctual_log = "seconds,km\n100,1\n250,2\n300,3\n400,4\n"
pub const erratic_log = "97,1\n200,2\n305.5,3\n490,4\n"
pub const retired_log = "100,1\n289,2.9\n"
