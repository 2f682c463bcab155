# Chair Leg Angle Sheet

A chair maker's live worksheet for the terminal. It turns leg lean and seat measurements into
drilling angles, sight lines and lengths to cut.
