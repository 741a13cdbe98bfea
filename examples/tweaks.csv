tweak,faction,opponent,change
Faster hatching,Swarm,*,+2
Golem wards,Golems,Mages,+6
Golem wards,Golems,Knights,+3
Cheaper caravans,Traders,*,+4
Costlier horses,Knights,*,-4
