_ _ _ _ _ _ _ _ _ name:Tilly:2
_ _ _ noun:bell:1 _ vanished Gus _ _ _ _
_ _ _ ing:baking:2 _ _ place:kitchen:2 _ _ _ _ night
_ _ _ past:glazed:1 _ plural:buns:1 _ _ vicar
_ _ _ name:Tilly:2 _ _ _ _ place:tower:2 _ _ dark
_ _ _ _ _ _ adj:shadowy:3 _
_ _ _ _ _ _ adj:worried:2 _ _ fog
_ _ _ _ _ noun:wheelbarrow:3 dear _ _ _ _ adj:clean:1
_ _ _ _ name:Tilly:2 _ _ noun:postbag:2
_ _ _ _ _ _ adj:anxious:2 listeners
_ _ _ _ _ _ _ verb:knead:1 _ _ plural:loaves:1 _ _
_ name:Maud:1 _ pays _ _ _ _ _
_ name:Tilly:2 _ _ _ noun:wheelbarrow:3 _ _ midnight
_ _ _ _ _ _ _ _ _ _
_ _ _ name:Tilly:2 _ _ _ _ Gus
_ _ noun:oven:2 _ _ _ _ adj:warm:1 _ _
_ _ _ name:Tilly:2 _ _ _ _ _ police Gus
_ _ past:dropped:1 _ _ noun:trifle:2 _ _ _ _
_ _ _ name:Tilly:2 _ money _ _ Gus
Money _ _ _ charge name:Tilly:2 _ _ noun:wheelbarrow:3
_ _ _ name:Tilly:2 _ _ _ _ _ _ _ Gus
_ _ _ _ _ plural:crumpets:2 _ _ _ _ _
Otto _ noun:ferry:2 _ _ _ _ midnight _
_ _ _ ing:fishing:2 _ night _ _ moon _ _
_ _ _ plural:nerves:1 _ name:Finch:1 _ _ _ _ _ heart
_ _ _ _ _ _ place:lighthouse:2 _ _ crates
_ _ _ _ _ _ adj:low:1 _ _ _
_ _ _ _ paid _ _ _ plural:kippers:2
_ _ noun:bell:1 _ _ _ warm _ _ _ noun:blanket:2
name:Tilly:2 past:held:1 _ _ _ _ _ _ _ plural:parcels:2
_ _ _ lonely _ _ _ _ place:harbor:2
_ _ _ adj:kind:1 Desmond _ _ _ _ adverb:gently:2
_ name:Marigold:3 _ _ _ heart _ _ adj:wobbly:2
_ _ _ _ _ noun:bell:1 _ _ _ place:lighthouse:2 _ _ fog
_ _ _ _ _ _ _ _ _ _
_ _ _ name:Tilly:2 _ _ _ moonlight _ _ _ Otto
_ _ _ past:courted:2 _ _ _ _ _ noun:banjo:2
_ _ _ name:Tilly:2 _ _ _ _ Otto
_ noun:bell:1 _ _ place:lighthouse:2 _ _ smuggling
_ _ _ name:Tilly:2 _ _ _ _ _ fares Otto
_ penny _ _ _ noun:teapot:2 _ _ _ _ _ plural:socks:1
_ _ _ name:Tilly:2 _ _ _ _ _ _ fog Otto
_ plural:seals:1 _ _ _ ing:singing:2 _ _ _ _
Marigold _ _ _ _ adj:rare:1 _ _ _ _ place:library:3
_ _ _ _ name:Crispin:2 _ _ _ locked place:stacks:1 _ dark
_ _ _ _ _ _ _ _ ing:welding:2
_ dear name:Bess:1 _ _ _ plural:books:1 _ adverb:promptly:2
_ _ _ _ _ _ plural:doors:1 _ locked
_ midnight _ _ _ candles _ _ cat _ verb:dust:1 _ plural:atlases:3
_ _ _ plural:poems:2 _ name:Otto:2
_ _ _ plural:oars:1 _ adverb:tenderly:3 _ name:Otto:2
_ _ _ noun:book:1 _ _
_ _ _ _ _ adj:scorched:1 _ _ _ _ fines
name:Bess:1 _ _ _ _ _ _ plural:horseshoes:2
_ _ _ _ ing:welding:2 _ _ _ _ _ gloves
_ _ _ _ _ _ _ _ _ _
_ _ _ name:Tilly:2 _ _ _ _ _ _ _ Marigold
_ _ _ name:Otto:2 _ _ _ _ _ noun:haircut:2
_ _ _ name:Tilly:2 _ _ library _ _ Marigold
_ _ past:scolded:2 _ _ readers _ _ _ _ adj:loud:1
_ _ _ name:Tilly:2 _ _ _ _ fines _ Marigold
_ plural:biscuits:2 _ _ _ noun:cushion:2 _ _
_ _ _ name:Tilly:2 _ _ _ _ _ Marigold
_ _ _ place:basement:2 _ _ cat _ verb:guard:1 _
Bess _ _ _ _ _ _ ing:hammering:3
_ _ charge _ _ _ _ _ noun:anvil:2 _ _ _ business
_ _ _ _ _ adj:hot:1 _ _ verb:whack:1 _ _ _ sparks _
_ _ _ _ night _ _ noun:bell:1 _ _ _ _ _
_ _ _ adj:secret:2 customer
_ _ _ plural:banknotes:2 _ _ place:stables:2
_ name:Pemberton:3 _ _ false _ _ _ _ noun:chain:1
_ _ softy past:patted:2 _ noun:clapper:2 _ _ ing:sobbing:2
_ name:Pemberton:3 paid _ _ _ _ _ _ plural:speeches:2
_ _ noun:job:1 _ _ _ _
_ _ _ _ noun:bell:1 _ dark _ name:Barnaby:3 lends _ _
_ _ _ _ name:Tilly:2 _ _ past:polished:2 _
_ name:Tilly:2 _ _ _ _ noun:bicycle:3 _ _
_ _ _ _ _ _ _ _ _ _
_ _ _ name:Tilly:2 _ sparks _ _ _ Bess
_ past:wrestled:2 name:Finch:1 _ _ _ _ _ roses
_ _ _ name:Tilly:2 _ _ _ _ _ burglars Bess
_ _ plural:hinges:2 _ _ _ verb:open:2 _ _ _ _
_ _ _ name:Tilly:2 _ _ _ _ _ _ _ Bess
_ _ _ _ plural:pokers:2 _ name:Winifred:3 buys _ _
_ _ _ name:Tilly:2 _ _ _ unearthly _ Bess
_ _ ghost _ name:Tilly:2 _ _ noun:bell:1
Tilly _ _ _ _ _ _ _ _ past:noticed:2
_ _ _ _ _ ing:whispering:3 _ _
_ name:Gus:1 _ _ _ adj:loyal:2 _ _ _ plural:crumbs:1
_ name:Otto:2 past:rowed:1 _ _ _ _ _ _ _ fare
_ _ _ _ noun:bell:1 _
_ _ _ _ _ place:jetty:2 _ midnight
name:Bess:1 _ _ _ noun:anvil:2 _ _ _ plural:nephews:2
_ _ _ _ _ place:jetty:2 _ _ moonlight ing:paddling:2
_ _ _ _ _ _ _ _ _
_ _ _ _ _ _ _ _ _ _ _ _ plural:friends:1
_ _ _ _ _ _ _ _ _ _ _ _ _
_ _ _ _ past:cracked:1 _ noun:bell:1
_ _ _ _ _ _ adj:peaceful:2 _ _ _
_ _ _ _ _ _ _ _ _ _
_ _ _ name:Tilly:2 _ _ _ _ love _ Tilly
_ _ name:Crispin:2 _ _ _ _ adj:fragrant:2 _
_ _ _ name:Tilly:2 _ _ _ gang Tilly
_ gang _ _ name:Gus:1 _ name:Otto:2 _ _ plural:sandwiches:3
_ _ _ name:Tilly:2 _ _ money _ _ _ Tilly
_ plural:coupons:2 _ _ name:Desmond:2 _ noun:toupee:2 _ _
_ _ _ name:Tilly:2 _ _ _ howl _ _ Tilly
_ _ _ _ plural:sausages:3 _ _ _ _ _ noun:hat:1
_ _ apologizes _ name:Crispin:2 _ _ _ adj:blameless:2
