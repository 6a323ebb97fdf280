const shop = Yard.parse("stage coloring 1\npainter p0 3\npainter p1 2\npainter p2 1")

expect parse(shop, "p2, p0") == [2, 0]
expect parse(shop, "p2,p3") fails BadLineup.unknown("p3")
expect parse(shop, "") fails BadLineup.unknown("")
expect parse(shop, "p1,p0,p1") fails BadLineup.repeated("p1")
expect names(shop, [2, 0]) == "p2,p0"
