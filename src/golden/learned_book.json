{"sky":{"seed":12,"world":"Lumis","calendar":{"months":["Frostwake","Thawwake","Seedmere","Rainwake","Bloomtide","Brightfall","Haymarch","Goldmere","Reaptide","Rustwake","Mistwake","Nightmarch"]},"bodies":[{"name":"Morune","figure":"sun","orbit":{"wheel":{"period":360,"start":0},"epicycle":{"period":360,"start":0},"swing":0},"home":"hare"},{"name":"Ishoth","figure":"moon","orbit":{"wheel":{"period":29,"start":135},"epicycle":{"period":29,"start":135},"swing":0},"home":"hare"},{"name":"Thesoth","figure":"dark_moon","orbit":{"wheel":{"period":46,"start":278},"epicycle":{"period":46,"start":278},"swing":0},"home":"well"},{"name":"Orrira","figure":"champion","orbit":{"wheel":{"period":360,"start":0},"epicycle":{"period":75,"start":6},"swing":70564},"home":"mask"},{"name":"Quilira","figure":"giver","orbit":{"wheel":{"period":360,"start":0},"epicycle":{"period":139,"start":137},"swing":168651},"home":"bell"},{"name":"Kesai","figure":"whisperer","orbit":{"wheel":{"period":1048,"start":263},"epicycle":{"period":360,"start":0},"swing":140307},"home":"ferry"},{"name":"Falai","figure":"bride","orbit":{"wheel":{"period":2520,"start":44},"epicycle":{"period":360,"start":0},"swing":44690},"home":"heron"}],"constellations":[{"sign":"bell","name":"Iron Bell","start":0},{"sign":"hare","name":"Winter Hare","start":39},{"sign":"lantern","name":"Sleeping Lantern","start":72},{"sign":"well","name":"Hollow Well","start":100},{"sign":"ferry","name":"Silver Ferry","start":137},{"sign":"anvil","name":"Lost Anvil","start":183},{"sign":"mask","name":"Burning Mask","start":219},{"sign":"loom","name":"Blind Loom","start":258},{"sign":"heron","name":"Glass Heron","start":293},{"sign":"key","name":"Salt Key","start":317}]},"today":360008,"characters":[{"name":"Mira","birthday":350716}],"forecasts":[{"name":"Mira","day":360008,"luck":"mixed","heeded":[{"body":"Thesoth","manner":{"angle":"conjunct"}},{"body":"Ishoth","manner":{"angle":"sextile"}},{"body":"Orrira","manner":{"angle":"sextile"}}],"text":"Mira, 9 Frostwake 1000: a mixed day.\n  Secrets: The wall is thinner than it looks.\n    (Thesoth at 11° is conjunct birth Thesoth at 11°)\n  Love: Someone has been rehearsing what to say to you. Let them finish.\n    (Ishoth at 159° is sextile birth Falai at 100°)\n  Battle: Your enemy has slept badly.\n    (Orrira at 19° is sextile birth Orrira at 78°)\n"},{"name":"Mira","day":360009,"luck":"good","heeded":[{"body":"Thesoth","manner":{"angle":"sextile"}},{"body":"Morune","manner":{"angle":"conjunct"}},{"body":"Falai","manner":{"angle":"trine"}}],"text":"Mira, 10 Frostwake 1000: a good day.\n  Battle: Stand your ground, which is better ground than it looks.\n    (Thesoth at 19° is sextile birth Orrira at 78°)\n  Travel: Set out early, and the weather will follow like a dog.\n    (Morune at 9° is conjunct birth Ishoth at 10°)\n  Wealth: Name your price, and then keep quiet.\n    (Falai at 357° is trine birth Quilira at 119°)\n"},{"name":"Mira","day":360010,"luck":"mixed","heeded":[{"body":"Morune","manner":{"angle":"conjunct"}},{"body":"Thesoth","manner":{"angle":"square"}},{"body":"Quilira","manner":{"angle":"sextile"}}],"text":"Mira, 11 Frostwake 1000: a mixed day.\n  Travel: A wrong turning leads to the right door.\n    (Morune at 10° is conjunct birth Ishoth at 10°)\n  Wealth: Lend nothing that you hope to see again.\n    (Thesoth at 27° is square birth Quilira at 119°)\n  Secrets: A lock has been left unturned.\n    (Quilira at 47° is sextile birth Kesai at 103°)\n"},{"name":"Mira","day":360011,"luck":"good","heeded":[{"body":"Ishoth","manner":{"angle":"trine"}},{"body":"Morune","manner":{"angle":"conjunct"}},{"body":"Thesoth","manner":{"angle":"sextile"}}],"text":"Mira, 12 Frostwake 1000: a good day.\n  Health: Eat what the grandmother gives you.\n    (Ishoth at 197° is trine birth Morune at 76°)\n  Secrets: Ask the foolish question.\n    (Morune at 11° is conjunct birth Thesoth at 11°)\n  Love: A letter is worth answering twice.\n    (Thesoth at 35° is sextile birth Falai at 100°)\n"}],"accounts":[{"name":"Mira","day":360008,"blamed":{"body":"Falai","manner":{"angle":"trine"}},"text":"I foretold Mira a mixed day, and it was good.\n  Ah. There was a thumbprint on the lens. I overlooked this, which favored\n  matters of wealth:\n    (Falai at 356° is trine birth Quilira at 119°)\n  I had never thought much of Falai's trines. I am raising the weight from 1\n  to 2. The forecast stays as I wrote it.\n"}],"advice":[],"weights":{"misses":[[{"body":"Falai","manner":{"angle":"trine"}},1]]}}