.tally { margin: 0; font-weight: 700 }
