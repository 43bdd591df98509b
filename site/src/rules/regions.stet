// The countries and counties that the page knows. They tell "Leeds, Yorkshire" and "Leeds,
// England", which are one town, from "London, Ontario" and "London, England", which are two.
import ./place_keys { key_of }

// `counties` has every name of a county, and of those that it lies in. `countries` has one name for
// each country that it could be in, and is empty if that could be any. All come from `key_of`.
pub data Region { counties: List<Text> = [], countries: List<Text> = [] }

// A name that isn't listed is taken for a county, which could be in any country.
pub fn Region.named(key: Str) -> Region { known.get(key) else Region { counties: [key] } }

const known: Map<Text, Region> = {
  var regions = Map<Text, Region>()
  add_countries(edit regions)
  add_counties(edit regions)
  regions
}

// A line may start with a wider name, which could mean any of the rest.
fn add_countries(edit regions: Map<Text, Region>) {
  for line in countries.lines() {
    (start, rest) = line.cut(':')
    wider = if rest is none { [] } else { names_in(start) }
    for entry in (rest else line).split(',') {
      names = names_in(entry)
      for name in names + copy wider {
        regions.get_or_insert(name, Region {}).countries.push(names[0])
      }
    }
  }
}

// A line starts with the region that the rest lie in. A name that's listed twice, such as Georgia,
// could be either.
fn add_counties(edit regions: Map<Text, Region>) {
  for line in counties.lines() {
    (start, some(rest)) = line.cut(':') else panic("each line says where its counties are")
    around = copy regions[key_of(start)]
    for entry in rest.split(',') {
      names = names_in(entry)
      for name in names {
        edit region = regions.get_or_insert(name, Region {})
        region.counties += around.counties
        region.counties += names
        region.countries += around.countries
      }
    }
  }
}

// A slash joins names for one region.
fn names_in(entry: Str) -> List<Text> { entry.split('/').list().map(name => key_of(name)) }

const countries = """
  Afghanistan, Albania, Algeria, Andorra, Angola, Antigua/Antigua and Barbuda, Argentina, Armenia
  Australia, Austria, Azerbaijan, Bahamas/The Bahamas, Bahrain, Bangladesh, Barbados, Belarus
  Belgium, Belize, Benin, Bermuda, Bhutan, Bolivia, Bosnia/Bosnia and Herzegovina, Botswana, Brazil
  Brunei, Bulgaria, Burkina Faso, Burundi, Cambodia, Cameroon, Canada, Cape Verde
  Central African Republic, Chad, Chile, China, Colombia, Comoros, Congo, Costa Rica, Croatia, Cuba
  Cyprus, Czechia/Czech Republic, Denmark, Djibouti, Dominica, Dominican Republic, East Timor
  Ecuador, Egypt, El Salvador, Equatorial Guinea, Eritrea, Estonia, Eswatini/Swaziland, Ethiopia
  Fiji, Finland, France, Gabon, Gambia/The Gambia, Georgia, Germany, Ghana, Greece, Grenada
  Guatemala, Guinea, Guinea-Bissau, Guyana, Haiti, Honduras, Hungary, Iceland, India, Indonesia
  Iran, Iraq, Israel, Italy, Ivory Coast, Jamaica, Japan
  Jordan, Kazakhstan, Kenya, Kiribati, Kosovo, Kuwait, Kyrgyzstan, Laos, Latvia, Lebanon
  Lesotho, Liberia, Libya, Liechtenstein, Lithuania, Luxembourg, Madagascar, Malawi, Malaysia
  Maldives, Mali, Malta, Marshall Islands, Mauritania, Mauritius, Mexico, Micronesia, Moldova
  Monaco, Mongolia, Montenegro, Morocco, Mozambique, Myanmar/Burma, Namibia, Nauru, Nepal
  Netherlands/The Netherlands/Holland, New Zealand/NZ, Nicaragua, Niger, Nigeria, North Macedonia
  Norway, Oman, Pakistan, Palau, Palestine, Panama, Papua New Guinea, Paraguay, Peru
  Philippines/The Philippines, Poland, Portugal, Qatar, Romania, Russia, Rwanda, Samoa, San Marino
  São Tomé and Príncipe, Saudi Arabia, Senegal, Serbia, Seychelles, Sierra Leone, Singapore
  Slovakia, Slovenia, Solomon Islands, Somalia, South Africa, South Sudan, Spain, Sri Lanka/Ceylon
  St Kitts/Saint Kitts, St Lucia/Saint Lucia, St Vincent/Saint Vincent, Sudan, Suriname, Sweden
  Switzerland, Syria, Taiwan, Tajikistan, Tanzania, Thailand, Togo, Tonga
  Trinidad/Trinidad and Tobago, Tunisia, Turkey/Türkiye, Turkmenistan, Tuvalu
  UAE/United Arab Emirates, Uganda, Ukraine
  Uruguay, USA/U.S.A./US/U.S./United States/United States of America/America, Uzbekistan, Vanuatu
  Venezuela, Vietnam, Yemen, Zambia, Zimbabwe
  UK/U.K./United Kingdom/Britain/Great Britain/GB: England, Scotland, Wales, Northern Ireland
  Ireland: Republic of Ireland/Eire/Éire, Northern Ireland
  Korea: North Korea, South Korea
  """

const counties = """
  England: Bedfordshire, Berkshire, Buckinghamshire, Cambridgeshire, Cheshire, Cornwall, Cumberland
  England: Cumbria, Derbyshire, Devon, Dorset, Durham/County Durham, Essex, Gloucestershire
  England: Greater Manchester, Hampshire, Herefordshire, Hertfordshire, Huntingdonshire
  England: Isle of Wight, Kent, Lancashire, Leicestershire, Lincolnshire, London/Greater London
  England: Merseyside, Middlesex, Norfolk, Northamptonshire, Northumberland, Nottinghamshire
  England: Oxfordshire, Rutland, Shropshire, Somerset, Staffordshire, Suffolk, Surrey, Sussex
  England: Tyne and Wear, Warwickshire, West Midlands, Westmorland, Wiltshire, Worcestershire
  England: Yorkshire
  Sussex: East Sussex, West Sussex
  Yorkshire: East Yorkshire, North Yorkshire, South Yorkshire, West Yorkshire
  Scotland: Aberdeenshire, Angus, Argyll, Ayrshire, Banffshire, Berwickshire, Bute, Caithness
  Scotland: Clackmannanshire, Dumfriesshire, Dunbartonshire, East Lothian, Fife, Inverness-shire
  Scotland: Kincardineshire, Kinross-shire, Kirkcudbrightshire, Lanarkshire, Midlothian, Moray
  Scotland: Nairnshire, Orkney, Peeblesshire, Perthshire, Renfrewshire, Ross-shire, Roxburghshire
  Scotland: Selkirkshire, Shetland, Stirlingshire, Sutherland, West Lothian, Wigtownshire
  Wales: Anglesey, Breconshire, Caernarfonshire, Carmarthenshire, Ceredigion/Cardiganshire, Clwyd
  Wales: Denbighshire, Dyfed, Flintshire, Glamorgan, Gwent, Gwynedd, Merionethshire, Monmouthshire
  Wales: Montgomeryshire, Pembrokeshire, Powys, Radnorshire
  Northern Ireland: Antrim, Armagh, Derry/Londonderry, Down, Fermanagh, Tyrone
  Eire: Carlow, Cavan, Clare, Cork, Donegal, Dublin, Galway, Kerry, Kildare, Kilkenny, Laois
  Eire: Leitrim, Limerick, Longford, Louth, Mayo, Meath, Monaghan, Offaly, Roscommon, Sligo
  Eire: Tipperary, Waterford, Westmeath, Wexford, Wicklow
  USA: Alabama/AL, Alaska/AK, Arizona/AZ, Arkansas/AR, California/CA, Colorado/CO, Connecticut/CT
  USA: Delaware/DE, District of Columbia/DC/D.C., Florida/FL, Georgia/GA, Hawaii/HI, Idaho/ID
  USA: Illinois/IL, Indiana/IN, Iowa/IA, Kansas/KS, Kentucky/KY, Louisiana/LA, Maine/ME, Maryland/MD
  USA: Massachusetts/MA, Michigan/MI, Minnesota/MN, Mississippi/MS, Missouri/MO, Montana/MT
  USA: Nebraska/NE, Nevada/NV, New Hampshire/NH, New Jersey/NJ, New Mexico/NM, New York/NY
  USA: North Carolina/NC, North Dakota/ND, Ohio/OH, Oklahoma/OK, Oregon/OR, Pennsylvania/PA
  USA: Rhode Island/RI, South Carolina/SC, South Dakota/SD, Tennessee/TN, Texas/TX, Utah/UT
  USA: Vermont/VT, Virginia/VA, Washington/WA, West Virginia/WV, Wisconsin/WI, Wyoming/WY
  Canada: Alberta/AB, British Columbia/BC, Manitoba/MB, New Brunswick/NB, Newfoundland/NL
  Canada: Northwest Territories, Nova Scotia/NS, Nunavut, Ontario/ON, Prince Edward Island/PEI
  Canada: Quebec/Québec/QC, Saskatchewan/SK, Yukon
  Australia: Australian Capital Territory/ACT, New South Wales/NSW, Northern Territory/NT
  Australia: Queensland/QLD, South Australia, Tasmania/TAS, Victoria/VIC, Western Australia/WA
  """
