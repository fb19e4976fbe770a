.name { margin-inline-end: .25rem }
