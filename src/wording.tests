expect minutes(27_005) == "450:05"
expect percent(2, 3) == "66.7%"
expect joined_names([0, 2], ["Load", "Weld", "Pack"]) == "Load + Pack"
