{
  "people": [
    {"id": 1, "name": "Maya Okafor",
     "born": "14 March 2016", "birthplace": "Toronto"},
    {"id": 2, "name": "Theo Okafor", "tie": {"role": "brother", "to": 1},
     "born": "2 October 2023", "birthplace": "Toronto"},
    {"id": 3, "name": "Claire Okafor", "tie": {"role": "mother", "to": 1},
     "born": "9 June 1984", "birthplace": "Liverpool",
     "moves": [{"place": "Toronto", "when": "2011"}]},
    {"id": 4, "name": "Daniel Okafor", "tie": {"role": "father", "to": 1},
     "born": "21 January 1981", "birthplace": "Lagos",
     "moves": [{"place": "Toronto", "when": "2006"}]},
    {"id": 5, "name": "Ngozi Okafor", "tie": {"role": "mother", "to": 4},
     "born": "1952", "birthplace": "Onitsha",
     "moves": [{"place": "Lagos", "when": "1964"}, {"place": "Toronto", "when": "2019"}]},
    {"id": 6, "name": "Emeka Eze", "tie": {"role": "father", "to": 5},
     "born": "about 1922", "birthplace": "Onitsha", "death": {"on": "1998"},
     "moves": [{"place": "Lagos", "when": "1964"}]},
    {"id": 7, "name": "Adaeze Eze", "tie": {"role": "mother", "to": 6},
     "born": "about 1895", "birthplace": "Onitsha", "death": "unknown"},
    {"id": 8, "name": "Rose Walsh", "tie": {"role": "mother", "to": 3},
     "born": "3 May 1951", "birthplace": "Liverpool", "death": {"on": "8 February 2019"}},
    {"id": 9, "name": "Frank Doyle", "tie": {"role": "brother", "to": 8},
     "born": "1944", "birthplace": "Liverpool",
     "moves": [{"place": "Toronto", "when": "1972"}]},
    {"id": 10, "name": "Kathleen Doyle", "tie": {"role": "mother", "to": 8},
     "born": "1919", "birthplace": "Cobh", "death": {"on": "2004"},
     "moves": [{"place": "Liverpool", "when": "1938"}]},
    {"id": 11, "name": "Nora Keane", "tie": {"role": "mother", "to": 10},
     "born": "1893", "birthplace": "Cobh", "death": {"on": "1971"},
     "moves": [{"place": "Liverpool", "when": "1950"}]},
    {"id": 12, "name": "Michael Flynn", "tie": {"role": "father", "to": 11},
     "born": "1856", "birthplace": "Galway", "death": {"on": "1927"},
     "moves": [{"place": "Cobh", "when": "1880"}]},
    {"id": 13, "name": "Tom Flynn", "tie": {"role": "brother", "to": 12},
     "born": "1861", "birthplace": "Galway", "death": {"on": "1935"},
     "moves": [{"place": "Boston", "when": "1882"}]},
    {"id": 14, "name": "Lily Flynn", "tie": {"role": "daughter", "to": 13},
     "born": "1899", "birthplace": "Boston", "death": {"on": "1987"}},
    {"id": 15, "name": "Bridget Flynn", "tie": {"role": "mother", "to": 12},
     "born": "about 1829", "birthplace": "Galway", "death": {"on": "1911"},
     "moves": [{"place": "Cobh", "when": "1890"}]},
    {"id": 16, "name": "Patrick Joyce", "tie": {"role": "father", "to": 15},
     "born": "about 1793", "birthplace": "Killala", "death": {"on": "1870"},
     "moves": [{"place": "Galway", "when": "1820"}]},
    {"id": 17, "name": "Honora Joyce", "tie": {"role": "mother", "to": 16},
     "born": "about 1768", "birthplace": "Killala", "death": {"on": "1832"}}
  ],
  "events": [
    {"id": 1, "title": "The Night of the Big Wind", "when": "6 January 1839", "place": "Galway"},
    {"id": 2, "title": "French ships land", "when": "22 August 1798", "place": "Killala"},
    {"id": 3, "title": "The great canoe race", "when": "1906", "place": "Onitsha"},
    {"id": 4, "title": "The Titanic’s last stop", "when": "11 April 1912", "place": "Cobh"},
    {"id": 5, "title": "The molasses flood", "when": "15 January 1919", "place": "Boston"},
    {"id": 6, "title": "The Moon landing", "when": "20 July 1969"}
  ],
  "get_togethers": [
    {"id": 1, "name": "Rose’s wedding", "place": "Liverpool", "when": "June 1979",
     "guests": [8, 9, 10]},
    {"id": 2, "name": "Christmas", "place": "Toronto", "when": "25 December 2011",
     "repeat": "still_going", "guests": [1, 2, 3, 4, 8, 9]}
  ]
}
