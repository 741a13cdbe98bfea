Faction,Knights,Raiders,Mages,Swarm,Traders,Golems
Knights,-,60,42,56,58,55
Raiders,40,-,62,51,54,47
Mages,58,38,-,46,52,63
Swarm,44,49,54,-,55,48
Traders,42,46,48,45,-,46
Golems,45,53,37,52,54,-
