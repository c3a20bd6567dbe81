name,code,zone
Abu Dhabi,AUH,Asia/Dubai
Accra,ACC,Africa/Accra
Addis Ababa,ADD,Africa/Addis_Ababa
Adelaide,ADL,Australia/Adelaide
Amsterdam,AMS,Europe/Amsterdam
Anchorage,ANC,America/Anchorage
Athens,ATH,Europe/Athens
Atlanta,ATL,America/New_York
Auckland,AKL,Pacific/Auckland
Austin,AUS,America/Chicago
Bali,DPS,Asia/Makassar
Bangkok,BKK,Asia/Bangkok
Barcelona,BCN,Europe/Madrid
Beijing,PEK,Asia/Shanghai
Belfast,BFS,Europe/London
Bengaluru,BLR,Asia/Kolkata
Berlin,BER,Europe/Berlin
Bogotá,BOG,America/Bogota
Boston,BOS,America/New_York
Brisbane,BNE,Australia/Brisbane
Bristol,BRS,Europe/London
Brussels,BRU,Europe/Brussels
Bucharest,OTP,Europe/Bucharest
Budapest,BUD,Europe/Budapest
Buenos Aires,EZE,America/Argentina/Buenos_Aires
Cairo,CAI,Africa/Cairo
Calgary,YYC,America/Edmonton
Cancún,CUN,America/Cancun
Cape Town,CPT,Africa/Johannesburg
Casablanca,CMN,Africa/Casablanca
Charlotte,CLT,America/New_York
Chennai,MAA,Asia/Kolkata
Chicago O'Hare,ORD,America/Chicago
Christchurch,CHC,Pacific/Auckland
Cologne,CGN,Europe/Berlin
Colombo,CMB,Asia/Colombo
Copenhagen,CPH,Europe/Copenhagen
Dallas Fort Worth,DFW,America/Chicago
Delhi,DEL,Asia/Kolkata
Denver,DEN,America/Denver
Detroit,DTW,America/Detroit
Dhaka,DAC,Asia/Dhaka
Doha,DOH,Asia/Qatar
Dubai,DXB,Asia/Dubai
Dublin,DUB,Europe/Dublin
Düsseldorf,DUS,Europe/Berlin
Edinburgh,EDI,Europe/London
Faro,FAO,Europe/Lisbon
Frankfurt,FRA,Europe/Berlin
Geneva,GVA,Europe/Zurich
Glasgow,GLA,Europe/London
Gran Canaria,LPA,Atlantic/Canary
Guangzhou,CAN,Asia/Shanghai
Halifax,YHZ,America/Halifax
Hamburg,HAM,Europe/Berlin
Hanoi,HAN,Asia/Ho_Chi_Minh
Helsinki,HEL,Europe/Helsinki
Ho Chi Minh City,SGN,Asia/Ho_Chi_Minh
Hong Kong,HKG,Asia/Hong_Kong
Honolulu,HNL,Pacific/Honolulu
Houston,IAH,America/Chicago
Istanbul,IST,Europe/Istanbul
Jakarta,CGK,Asia/Jakarta
Jeddah,JED,Asia/Riyadh
Johannesburg,JNB,Africa/Johannesburg
Karachi,KHI,Asia/Karachi
Kathmandu,KTM,Asia/Kathmandu
Kraków,KRK,Europe/Warsaw
Kuala Lumpur,KUL,Asia/Kuala_Lumpur
Lagos,LOS,Africa/Lagos
Las Vegas,LAS,America/Los_Angeles
Lima,LIM,America/Lima
Lisbon,LIS,Europe/Lisbon
London Gatwick,LGW,Europe/London
London Heathrow,LHR,Europe/London
London Luton,LTN,Europe/London
London St Pancras,QQS,Europe/London
London Stansted,STN,Europe/London
Los Angeles,LAX,America/Los_Angeles
Lyon,LYS,Europe/Paris
Madrid,MAD,Europe/Madrid
Manchester UK,MAN,Europe/London
Manila,MNL,Asia/Manila
Marrakesh,RAK,Africa/Casablanca
Marseille,MRS,Europe/Paris
Melbourne,MEL,Australia/Melbourne
Mexico City,MEX,America/Mexico_City
Miami,MIA,America/New_York
Milan Malpensa,MXP,Europe/Rome
Minneapolis,MSP,America/Chicago
Montréal,YUL,America/Toronto
Mumbai,BOM,Asia/Kolkata
Munich,MUC,Europe/Berlin
Málaga,AGP,Europe/Madrid
Nadi,NAN,Pacific/Fiji
Nairobi,NBO,Africa/Nairobi
Naples,NAP,Europe/Rome
Nashville,BNA,America/Chicago
New Orleans,MSY,America/Chicago
New York JFK,JFK,America/New_York
New York LaGuardia,LGA,America/New_York
New York Penn Station,ZYP,America/New_York
Newark,EWR,America/New_York
Nice,NCE,Europe/Paris
Orlando,MCO,America/New_York
Osaka,KIX,Asia/Tokyo
Oslo,OSL,Europe/Oslo
Ottawa,YOW,America/Toronto
Palma de Mallorca,PMI,Europe/Madrid
Panama Tocumen,PTY,America/Panama
Paris Charles de Gaulle,CDG,Europe/Paris
Paris Gare du Nord,XPG,Europe/Paris
Paris Orly,ORY,Europe/Paris
Perth,PER,Australia/Perth
Philadelphia,PHL,America/New_York
Phoenix,PHX,America/Phoenix
Phuket,HKT,Asia/Bangkok
Portland Oregon,PDX,America/Los_Angeles
Porto,OPO,Europe/Lisbon
Prague,PRG,Europe/Prague
Reykjavík,KEF,Atlantic/Reykjavik
Rio de Janeiro,GIG,America/Sao_Paulo
Riyadh,RUH,Asia/Riyadh
Rome,FCO,Europe/Rome
Salt Lake City,SLC,America/Denver
San Diego,SAN,America/Los_Angeles
San Francisco,SFO,America/Los_Angeles
Santiago de Chile,SCL,America/Santiago
Seattle,SEA,America/Los_Angeles
Seoul,ICN,Asia/Seoul
Shanghai,PVG,Asia/Shanghai
Singapore,SIN,Asia/Singapore
St John's Newfoundland,YYT,America/St_Johns
Stockholm,ARN,Europe/Stockholm
Sydney,SYD,Australia/Sydney
São Paulo,GRU,America/Sao_Paulo
Taipei,TPE,Asia/Taipei
Tel Aviv,TLV,Asia/Jerusalem
Tenerife South,TFS,Atlantic/Canary
Tokyo Haneda,HND,Asia/Tokyo
Tokyo Narita,NRT,Asia/Tokyo
Toronto,YYZ,America/Toronto
Vancouver,YVR,America/Vancouver
Venice,VCE,Europe/Rome
Vienna,VIE,Europe/Vienna
Warsaw,WAW,Europe/Warsaw
Washington Dulles,IAD,America/New_York
Washington National,DCA,America/New_York
Zurich,ZRH,Europe/Zurich
