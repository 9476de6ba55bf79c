# A small driving school's curriculum.
conditions dark traffic rain

maneuver moving-off
  successes 2

maneuver mirrors
  successes 2

maneuver hill-start
  successes 2
  builds-on moving-off

maneuver junction
  successes 3
  builds-on moving-off mirrors
  seen-in traffic

maneuver roundabout
  successes 2
  builds-on junction
  seen-in traffic dark
