import ./samples { tap_at }

expect tap_at("06:05", :trunk, 0).minute() == 365
expect clock_text(365) == "06:05"
