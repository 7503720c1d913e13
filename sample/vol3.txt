volume: vol3
title: The Age of Steam, Volume III: Patents and Mills

heading: cotton mills
  pages: 12-30
  subheading: first steam engines in
    pages: 18-21

heading: steam engine
  pages: xii, 25-40, 203n
  see also: Watt, James
  subheading: patents
    pages: 102
    subsubheading: extension of 1775
      pages: 104-106
  subheading: in mills
    see: cotton mills

heading: Watt, James
  pages: 98-110
