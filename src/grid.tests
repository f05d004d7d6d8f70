import ./samples { game, grid_of, outcomes }

expect grid_of("wd ? / l").at(game(1, 0)) == outcomes("dl")
expect grid_of("wd ? / l").at(game(2, 1)) == outcomes("w")
expect grid_of("w d / l").is_complete()
expect not grid_of("w d / wl").is_complete()
