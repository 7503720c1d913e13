volume: vol2
title: The Age of Steam, Volume II: Rails and Ships

heading: Bath
  pages: 140, 152

heading: bath
  pages: 211

heading: "Rocket" (locomotive)
  pages: 33-38

heading: Séguin, Marc
  pages: 61-63

heading: steam engine
  pages: 5-12, 190
  see also: steamships

heading: steamships
  pages: 170-215
