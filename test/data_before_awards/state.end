
914410168 8813 19 2 4464
