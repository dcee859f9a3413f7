# Every Building Counted Once

A command that checks census enumeration areas against each other and against building points.
