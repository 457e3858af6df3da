expect tidy("\u{feff}").is_empty()  // Otherwise it could be a name that can't be seen.
