.report { max-width: 34rem }
