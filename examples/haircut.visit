# A salon's usual visit. Add a skip line, or pass --skip, for each child.
title My haircut

step door: I walk into the salon
step hello: I say hello, or wave
step chair: I sit in the big chair
step cape: I wear a cape
instead shirt, picture smile: I wear my old shirt

choice
  step wash: Warm water on my hair
  step towel, needs wash: A towel pats it dry
or
  step spray: A little spray of water
end

break breathe: I can take a breath
step comb: My hair is combed

choice essential
  step scissors: Scissors go snip, snip
or
  step ears, picture headphones, needs clippers: I put on ear defenders
  step clippers: Clippers buzz and tickle
end

break toy: I can cuddle my toy
step brush: A soft brush tidies my neck
step dryer: The dryer blows warm air
instead pat, picture towel: A soft towel dries my hair
instead air, picture wait: My hair dries by itself

choice
  step gel: Some gel in my hair
or
  step no-gel, picture no, needs gel: No gel today
end

step mirror: I look at my new hair
step uncape, picture cape, needs cape: The cape comes off
step sticker: I pick a sticker
step home: We go home
