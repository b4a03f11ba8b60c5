# Wattle Flat is a made-up brigade.

[roads]
Bell Road
Dell Road
Mill Lane
Mills Lane
Beauchamp Road
Beecham Track
Mount Misery Road
Old Coach Road
Stringybark Creek Road
Ferny Gully Track
Kurrajong Avenue
Currawong Avenue

[call signs]
Firecom
Wattle Flat Control
Wattle Flat Tanker 1
Wattle Flat Tanker 2
Wattle Flat Tanker 12
Pumper 5
Pumper 9
Car 1 Alpha

[standard words]
Affirm
Negative
Roger
Wilco
Over
Out
Say again
Mayday
Red flag
Fire
Going
Contained
Fifteen
Fifty

[alphabet]
3 = tree

[said as]
Beauchamp = beecham
