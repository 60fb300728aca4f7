scrap prices: copper zinc tin iron lead nickel
known to the Romans: copper tin iron gold silver lead mercury
transition metals: zinc nickel iron cobalt copper titanium chromium
coinage: copper zinc nickel silver gold tin
aircraft parts: iron aluminum titanium chromium nickel cobalt
roofing: aluminum copper lead zinc tin steel brass
bullion: gold silver platinum palladium
catalysts: platinum palladium nickel cobalt mercury
medals: gold silver bronze
rainbow: red orange yellow green blue violet
flags: red blue green yellow black white
car paints: red blue gold silver black white green
crayons: gold silver copper red green blue pink
nail polish: pink purple violet orange blue bronze
orchard: apple orange pear plum cherry
juices: apple pear cherry lemon orange
