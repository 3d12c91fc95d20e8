title Sam's haircut

step cape: I wear a cape
step wash: Warm water on my hair
instead spray: A little spray of water
step towel, needs wash: A towel pats it dry
break toy: I can cuddle my toy

choice essential  # This is a note, which the child never sees.
  step scissors: Scissors go snip, snip
or
  step ears, picture headphones, needs clippers: I put on ear defenders
  step clippers: Clippers buzz and tickle
end

step home: We go home
