> world
The lights above Nymoth (seed 1):
  Kesiel   the sun          rules health   goes round in 360 days
  Veshis   the great moon   rules travel   goes round in 34 days
  Druux    the dark moon    rules secrets  goes round in 58 days
  Zanen    the Piper        rules love     stays near the sun
  Ashai    the Gravedigger  rules health   stays near the sun
  Corai    the Whisperer    rules secrets  goes round in 1,132 days
  Morune   the Champion     rules battle   goes round in 2,364 days
  Quilune  the Open Hand    rules wealth   goes round in 3,778 days
  Ulmux    the Pilgrim      rules travel   goes round in 10,733 days
Its constellations:
  the Hollow Ox        0° to 24°     stone  home of Druux
  the Laughing Gate    25° to 57°    stone  home of Quilune
  the Amber Eel        58° to 95°    tide   home of Veshis
  the Burning Loom     96° to 123°   stone  home of Zanen, Ashai, Ulmux
  the Drowned Whale    124° to 157°  tide
  the Salt Fox         158° to 171°  ember
  the Crooked Lantern  172° to 215°  ember  home of Kesiel
  the Winter Hare      216° to 238°  gale   home of Morune
  the Silver Crown     239° to 267°  ember
  the Lost Key         268° to 302°  gale
  the Copper Moth      303° to 325°  ember
  the Sleeping Anvil   326° to 359°  ember  home of Corai
Its months, of 30 days each:
  Frostfall (1)  Thawmarch (2)   Seedwane (3)   Rainmere (4)
  Bloomtide (5)  Brighttide (6)  Haymere (7)    Goldrise (8)
  Reapwane (9)   Rustmere (10)   Mistmere (11)  Nightmere (12)
> sky -999999999-1-1
The sky on 1 Frostfall -999999999:
  Kesiel   the sun            0°  in the Hollow Ox
  Veshis   the great moon   320°  in the Copper Moth     waning
  Druux    the dark moon    136°  in the Drowned Whale   waxing
  Zanen    the Piper        354°  in the Sleeping Anvil
  Ashai    the Gravedigger   45°  in the Laughing Gate
  Corai    the Whisperer    326°  in the Sleeping Anvil  at home
  Morune   the Champion     226°  in the Winter Hare     retrograde, at home
  Quilune  the Open Hand    168°  in the Salt Fox        retrograde
  Ulmux    the Pilgrim      254°  in the Silver Crown
> sky -1-12-30
The sky on 30 Nightmere -1:
  Kesiel   the sun          359°  in the Sleeping Anvil
  Veshis   the great moon   140°  in the Drowned Whale   waxing
  Druux    the dark moon    316°  in the Copper Moth     waning
  Zanen    the Piper        352°  in the Sleeping Anvil
  Ashai    the Gravedigger  340°  in the Sleeping Anvil  retrograde
  Corai    the Whisperer    346°  in the Sleeping Anvil  at home
  Morune   the Champion     142°  in the Drowned Whale   retrograde
  Quilune  the Open Hand    301°  in the Lost Key
  Ulmux    the Pilgrim      358°  in the Sleeping Anvil
> sky 0-1-1
The sky on 1 Frostfall 0:
  Kesiel   the sun            0°  in the Hollow Ox
  Veshis   the great moon   151°  in the Drowned Whale   waxing
  Druux    the dark moon    323°  in the Copper Moth     waning
  Zanen    the Piper        354°  in the Sleeping Anvil
  Ashai    the Gravedigger  340°  in the Sleeping Anvil  retrograde
  Corai    the Whisperer    347°  in the Sleeping Anvil  at home
  Morune   the Champion     142°  in the Drowned Whale   retrograde
  Quilune  the Open Hand    301°  in the Lost Key
  Ulmux    the Pilgrim      359°  in the Sleeping Anvil
> sky 1001-5-21
The sky on 21 Bloomtide 1001:
  Kesiel   the sun          140°  in the Drowned Whale
  Veshis   the great moon   129°  in the Drowned Whale    new
  Druux    the dark moon    149°  in the Drowned Whale    new
  Zanen    the Piper        160°  in the Salt Fox
  Ashai    the Gravedigger  123°  in the Burning Loom     retrograde, at home
  Corai    the Whisperer    138°  in the Drowned Whale
  Morune   the Champion     329°  in the Sleeping Anvil   retrograde
  Quilune  the Open Hand     91°  in the Amber Eel
  Ulmux    the Pilgrim      208°  in the Crooked Lantern
> sky 1009-4-21
The sky on 21 Rainmere 1009:
  Kesiel   the sun          110°  in the Burning Loom
  Veshis   the great moon    66°  in the Amber Eel        waning, at home
  Druux    the dark moon    198°  in the Crooked Lantern  waxing
  Zanen    the Piper        115°  in the Burning Loom     retrograde, at home
  Ashai    the Gravedigger  117°  in the Burning Loom     at home
  Corai    the Whisperer    341°  in the Sleeping Anvil   retrograde, at home
  Morune   the Champion      53°  in the Laughing Gate
  Quilune  the Open Hand      4°  in the Hollow Ox
  Ulmux    the Pilgrim      307°  in the Copper Moth      retrograde
> sky 1010-7-3
The sky on 3 Haymere 1010:
  Kesiel   the sun          182°  in the Crooked Lantern  at home
  Veshis   the great moon   320°  in the Copper Moth      waxing
  Druux    the dark moon      0°  in the Hollow Ox        full, at home
  Zanen    the Piper        170°  in the Salt Fox         retrograde
  Ashai    the Gravedigger  130°  in the Drowned Whale
  Corai    the Whisperer    134°  in the Drowned Whale
  Morune   the Champion     120°  in the Burning Loom
  Quilune  the Open Hand     42°  in the Laughing Gate    retrograde, at home
  Ulmux    the Pilgrim      319°  in the Copper Moth
> sky 1021-8-28
The sky on 28 Goldrise 1021:
  Kesiel   the sun          237°  in the Winter Hare
  Veshis   the great moon   352°  in the Sleeping Anvil   waxing
  Druux    the dark moon     80°  in the Amber Eel        waning
  Zanen    the Piper        237°  in the Winter Hare
  Ashai    the Gravedigger  213°  in the Crooked Lantern
  Corai    the Whisperer    267°  in the Silver Crown
  Morune   the Champion     347°  in the Sleeping Anvil
  Quilune  the Open Hand     61°  in the Amber Eel        retrograde
  Ulmux    the Pilgrim       97°  in the Burning Loom     retrograde, at home
> sky 999999999-12-30
The sky on 30 Nightmere 999999999:
  Kesiel   the sun          359°  in the Sleeping Anvil
  Veshis   the great moon   182°  in the Crooked Lantern  full
  Druux    the dark moon    217°  in the Winter Hare      waning
  Zanen    the Piper         12°  in the Hollow Ox        retrograde
  Ashai    the Gravedigger   30°  in the Laughing Gate    retrograde
  Corai    the Whisperer     88°  in the Amber Eel
  Morune   the Champion     124°  in the Drowned Whale
  Quilune  the Open Hand     84°  in the Amber Eel
  Ulmux    the Pilgrim      115°  in the Burning Loom     at home
> people
  Mira   born 17 Seedwane 974
  Tobin  born 2 Mistmere 971
> history
Mira, 1 Frostfall 1000: a bad day.
  Secrets: A name that you buried will be spoken aloud.
    (Kesiel at 0° is square birth Corai at 270°)
  Battle: Count them again.
    (Zanen at 12° is square birth Morune at 282°)
  Health: The cure on offer is worse than the complaint.
    (Ashai at 346° is square birth Kesiel at 76°)
I foretold Mira a bad day, and it was bad: "the ferry sank"
  Just as I said. I take no pleasure in it, beyond the usual.

Tobin, 1 Frostfall 1000: a mixed day.
  Secrets: What everyone knows is wrong.
    (Veshis at 235° is square birth Corai at 325°)
  Health: A fever in the house will break.
    (Kesiel at 0° is sextile birth Kesiel at 301°)
  Battle: An old lesson comes back to your hands in time.
    (Quilune at 33° is trine birth Morune at 153°)
I foretold Tobin a mixed day, and it was good.
  In a sense, this confirms the method. I overlooked this, which favored
  matters of secrets:
    (Veshis at 235° is trine birth Druux at 354°)
  I had never thought much of Veshis's trines. I am raising the weight from 1
  to 2. The forecast stays as I wrote it.

The best wedding day for Mira and Tobin is 15 Reapwane 1000.
  It meets every condition: good for Mira, good for Tobin, Zanen direct, Druux
  full.
    (Druux at 62° is in the Amber Eel)
    (Zanen at 235° is in the Winter Hare)

Mira, 15 Reapwane 1000: a good day.
  Battle: Stand your ground, which is better ground than it looks.
    (Veshis at 45° is trine birth Morune at 282°)
  Health: You have one more mile in you than you think.
    (Druux at 62° is sextile birth Ashai at 121°)
  Wealth: A bargain has a second page.
    (Corai at 49° is opposite birth Quilune at 230°)

Tobin, 15 Reapwane 1000: a good day.
  Travel: The long way round is the quick way today.
    (Veshis at 45° is trine birth Veshis at 161°)
  Health: An old ache packs its things and leaves.
    (Druux at 62° is trine birth Kesiel at 301°)
  Love: Someone has been rehearsing what to say to you. Let them finish.
    (Kesiel at 254° is sextile birth Zanen at 314°)
> lessons
The weights that I have learned, where everything else has 1:
  2  Veshis's trines
