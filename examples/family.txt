# A fictional family. Each line is a name, a father and a mother, with ? for an unknown parent.
# A name by itself is someone whose parents are both unknown.
george
greta
ann     george  greta
bob     george  greta
hal     george  ?       # a half brother of Ann and Bob
carl
cleo    carl    ann
dan     bob     ?       # Cleo's first cousin
eve     ?       cleo
finn    dan     ?       # Eve's second cousin
gus     ?       eve
iris    finn    ?       # Gus's third cousin
