// The places that a line can name. Saved lines are checked against these, so a name may be added
// here, but never changed or removed.

// The historic counties, under which the records of Britain and Ireland are kept. A slash comes
// before each other name that a place can be looked up by.
pub const historic_counties: List<(Text, Text)> = [
  ("England/{britain}", england),
  ("Wales/{britain}", wales),
  ("Scotland/{britain}", scotland),
  ("Ireland/Eire/Northern Ireland/N. Ireland/NI/United Kingdom/UK", ireland),
]

const britain = "Britain/Great Britain/GB/United Kingdom/UK"

const england = """
  Bedfordshire/Beds, Berkshire, Buckinghamshire/Bucks, Cambridgeshire/Cambs, Cheshire, Cornwall,
  Cumberland/Cumbria, Derbyshire, Devon/Devonshire, Dorset, Durham, Essex, Gloucestershire/Glos,
  Hampshire/Hants, Herefordshire, Hertfordshire/Herts, Huntingdonshire/Hunts, Kent,
  Lancashire/Lancs, Leicestershire/Leics, Lincolnshire/Lincs, London, Middlesex/Middx, Norfolk,
  Northamptonshire/Northants, Northumberland, Nottinghamshire/Notts, Oxfordshire/Oxon, Rutland,
  Shropshire/Salop, Somerset, Staffordshire/Staffs, Suffolk, Surrey, Sussex, Warwickshire/Warks,
  Westmorland/Cumbria, Wiltshire, Worcestershire/Worcs, Yorkshire
  """

const wales = """
  Anglesey, Brecknockshire/Breconshire, Caernarfonshire/Caernarvonshire, Cardiganshire/Ceredigion,
  Carmarthenshire, Denbighshire, Flintshire, Glamorgan, Merionethshire, Monmouthshire,
  Montgomeryshire, Pembrokeshire, Radnorshire
  """

const scotland = """
  Aberdeenshire, Angus/Forfarshire, Argyll, Ayrshire, Banffshire, Berwickshire, Bute, Caithness,
  Clackmannanshire, Dumfriesshire, Dunbartonshire/Dumbartonshire, East Lothian/Haddingtonshire,
  Fife, Inverness-shire, Kincardineshire, Kinross-shire, Kirkcudbrightshire, Lanarkshire,
  Midlothian/Edinburghshire, Moray/Elginshire, Nairnshire, Orkney, Peeblesshire, Perthshire,
  Renfrewshire, Ross and Cromarty/Cromartyshire, Roxburghshire, Selkirkshire, Shetland/Zetland,
  Stirlingshire, Sutherland, West Lothian/Linlithgowshire, Wigtownshire
  """

const ireland = """
  Antrim, Armagh, Carlow, Cavan, Clare, Cork, Donegal, Down, Dublin, Fermanagh, Galway, Kerry,
  Kildare, Kilkenny, Laois/Queen's County/Leix, Leitrim, Limerick, Londonderry/Derry, Longford,
  Louth, Mayo, Meath, Monaghan, Offaly/King's County, Roscommon, Sligo, Tipperary, Tyrone,
  Waterford, Westmeath, Wexford, Wicklow
  """

// In these states, provinces and countries, a member types the county's name.
pub const regions = """
  Alabama/AL, Alaska/AK, Arizona/AZ, Arkansas/AR, California/CA, Colorado/CO, Connecticut/CT,
  Delaware/DE, District of Columbia/DC, Florida/FL, Georgia/GA, Hawaii/HI, Idaho/ID, Illinois/IL,
  Indiana/IN, Iowa/IA, Kansas/KS, Kentucky/KY, Louisiana/LA, Maine/ME, Maryland/MD,
  Massachusetts/MA, Michigan/MI, Minnesota/MN, Mississippi/MS, Missouri/MO, Montana/MT,
  Nebraska/NE, Nevada/NV, New Hampshire/NH, New Jersey/NJ, New Mexico/NM, New York/NY,
  North Carolina/NC, North Dakota/ND, Ohio/OH, Oklahoma/OK, Oregon/OR, Pennsylvania/PA,
  Puerto Rico/PR, Rhode Island/RI, South Carolina/SC, South Dakota/SD, Tennessee/TN, Texas/TX,
  Utah/UT, Vermont/VT, Virginia/VA, Washington/WA, West Virginia/WV, Wisconsin/WI, Wyoming/WY,

  Alberta, British Columbia/BC, Manitoba, New Brunswick/NB, Newfoundland, Nova Scotia/NS, Ontario,
  Prince Edward Island/PEI, Quebec, Saskatchewan,

  New South Wales/NSW, Queensland/QLD, South Australia/SA, Tasmania, Victoria,
  Western Australia/WA,

  Argentina, Austria, Barbados, Belarus, Belgium, Brazil, Channel Islands, China, Croatia, Czechia,
  Denmark, Estonia, Finland, France, Germany, Ghana, Greece, Hungary, Iceland, India, Isle of Man,
  Italy, Jamaica, Japan, Latvia, Lithuania, Luxembourg, Malta, Mexico, Netherlands, New Zealand/NZ,
  Nigeria, Norway, Pakistan, Philippines, Poland, Portugal, Romania, Russia, Serbia, Slovakia,
  Slovenia, South Africa, Spain, Sweden, Switzerland, Trinidad and Tobago, Turkey, Ukraine
  """
