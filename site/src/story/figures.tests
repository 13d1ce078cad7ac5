import ../rules/atlas { point_at }
import ../rules/geometry { meter }

expect clock(0) == "2:00 pm"
expect clock(1799) == "2:59 pm"
expect clock(1950) == "3:05 pm"

// Ten meters in a tick of two seconds is 18 km/h.
expect describe_wind(Wind { x: 1000 }) == "18 km/h from the west"
expect describe_wind(Wind { x: 600, y: 800 }) == "18 km/h from the north-west"
expect describe_wind(Wind { y: -500 }) == "9 km/h from the south"

expect describe_whereabouts(point_at(10, 10), point_at(13, 6)) == "5 km north-east"
expect describe_whereabouts(Point {}, Point { y: 300 * meter }) == "300 m south"
expect describe_whereabouts(Point {}, Point { x: -999 * meter }) == "999 m west"
expect describe_whereabouts(Point {}, Point { x: -1000 * meter }) == "1 km west"
expect describe_whereabouts(Point {}, Point { y: -2500 * meter }) == "3 km north"
expect describe_whereabouts(Point {}, Point {}) == "right here"
