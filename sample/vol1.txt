# The index of the first volume of a made-up history.
volume: vol1
title: The Age of Steam, Volume I: Mines

heading: Boulton, Matthew
  pages: 88-94, 131
  see also: Watt, James

heading: coal
  pages: xii, 3-19, 42, 203n

heading: engines
  see: steam engine

heading: steam
  pages: 21-24

heading: steam engine
  pages: 25-40, 77, 102-118
  see also: Boulton, Matthew
  see also: Watt, James

heading: Watt, James
  pages: 77-101
