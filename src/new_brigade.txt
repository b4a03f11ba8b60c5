# The brigade's words, one to a line. A line that starts with # is a comment.

[roads]
# Roads and other local places, such as Bell Road.

[call signs]
# Such as Wattle Flat Tanker 1.

[standard words]
Affirmative
Negative
Roger
Wilco
Over
Out
Standby
Say again
Correction
Mayday
Red flag
Fire
Going
Contained
Under control
Evacuate
Thirteen
Thirty
Fourteen
Forty
Fifteen
Fifty
Sixteen
Sixty
Seventeen
Seventy
Eighteen
Eighty
Nineteen
Ninety

[alphabet]
# List only what differs from Alpha, Bravo, Charlie and zero, one, two.
# 9 = niner

[said as]
# Words that aren't said as they're spelled.
# Beauchamp = beecham

[short forms]
# These are said in full, if they're typed in exactly these capitals.
Rd = Road
Ave = Avenue
Hwy = Highway
ha = hectares
km = kilometres
km/h = kilometres per hour
kg = kilograms
hrs = hours
mins = minutes
NE = north east
NW = north west
SE = south east
SW = south west
# With these, type [St Kilda] and [Sector L] in square brackets.
# St = Street
# L = litres
