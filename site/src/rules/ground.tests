import ./atlas { Sight, Village }

expect Village.all.all(village => ground_at(village.at()) == :field)
expect ground_at(Sight.steeple.at()) == :lake
expect ground_at(Sight.whale.at()) == :sea
