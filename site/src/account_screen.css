.settings { max-width: 34rem }
