# How English letters sound, in an Australian accent. At each place in a word, the first rule that
# fits is used. A rule has the letters in brackets, what has to be around them, and their sounds.
#   ^ the word's start   $ its end, perhaps after an s, as roads are named for people   ! its very end
#   V a vowel   C anything but a vowel   E one of e, i and y
#   ~ any letters that include a vowel   M one consonant and an ending that lengthens a vowel

# Common words that break the rules
^[one]$ w strut n
^[won]$ w strut n
^[two]$ t goose
^[to]$ t goose
^[do]$ d goose
^[who]$ h goose
^[you]$ y goose
^[a]$ schwa
^[the]$ th schwa
^[are]$ start
^[have]$ h trap v
^[four] f north
^[zero] z fleece r goat
^[nine]t n price n
^[fire] f price schwa
^[ove]r goat v schwa
^[going] g goat kit ng
^[their]$ th square
^[ewe]$ y goose

# Common names that break them. Mc is read as Mac.
^[mac]i m trap k
^macl[ea]n face
l[eo]d mouth
l[ach]l lot k
l[augh]l lot k
l[eigh]$ fleece
^b[our]k nurse
^b[u]ry$ dress
^[geo]f j dress
^[geor]g j north
^h[er]vey start
^[louis]$ l goose kit s
^m[ey]er price
^p[ear]son fleece schwa
^r[ei]ll price
^[sean]$ sh north n
^[sheph] sh dress p
^[thom] t lot m
^y[ea]ts face
^y[ou]ng strut

# Consonants
^[kn] n
^[gn] n
^[wr] r
^[gh] g
[gh]
[wh] w
[ph] f
[tch] ch
[sch] s k
[chr] k r
[ch] ch
[sh] sh
[th] th
[tion] sh schwa n
[sion] sh schwa n
[ture] ch schwa
[ck] k
[cc]E k s
[sc]E s
[c]E s
[c] k
[qu] k w
[q] k
^[x] z
[x] k s
[dg] j
[nge]$ n j
[ng] ng
[n]k ng
[mb]$ m
[mbe]$ m
~[g]E j
~[ham]$ schwa m
C[le]$ schwa l
~t[re]$ schwa
~[hame]$ schwa m
m[p]s
n[d]sV
V[h]C
^[y] y

# Vowels before an r
[air] square
[are]$ square
^[ayr] square
^[eyr] square
[ayre]$ face schwa
^b[ear]$ square
^p[ear]$ square
^w[ear]$ square
[ear]ce fleece schwa
h[ear]t start
[eir]C fleece schwa
[ear]$ fleece schwa
[eer] fleece schwa
[ere]$ fleece schwa
[ire]$ price schwa
[yre]$ price schwa
^d[ier]$ price schwa
^Cr[ier]$ price schwa
[ier]C fleece schwa
C[y]er price
[ore]$ north
[oar] north
[oor] north
~[our]$ schwa
[our]$ mouth schwa
[our]C north
[ear]C nurse
[arr]C start
[err]C nurse
[orr]C north
[urr]C nurse
[a]rr trap
[e]rr dress
[i]rr kit
[o]rr lot
[u]rr strut
~[ar]$ schwa
~[ar]d$ schwa
~[er]C schwa
~[or]$ schwa
~w[ar]C schwa
t[uar]C goose schwa
w[ar]C north
w[or]C nurse
[ar]C start
[or]C north
[er]C nurse
[ir]C nurse
[ur]C nurse
[yr]C nurse

# Vowels that take several letters
[eigh] face
[augh] north
[ough]t north
[ough] goat
[igh] price
[eau] goat
C[ugh] goose
[ae] face
~s[ay]$ fleece
[ai] face
[ay] face
[au] north
[awe]$ north
[aw]C north
[ee] fleece
[ea]d dress
[ea] fleece
^v[ei] face
[ei] fleece
~[ey]$ fleece
[ey] face
[ew] goose
~[ie]$ fleece
[ie]$ price
[ie] fleece
[oa] goat
[oe] goat
[oi] choice
[oy] choice
[oo]k foot
[oo]d foot
[oo] goose
[ou] mouth
[ow]n mouth
[ow]er mouth
[ow] goat
[ue] goose
[ui] goose

# Single vowels
~c[e]s! schwa
~[e]$
~t[ed]$ schwa d
~d[ed]$ schwa d
~[e]d$
~[e]s$
~[i]ve$ kit
[a]M face
[e]M fleece
[i]M price
[y]M price
[o]M goat
[u]M goose
[a]ly$ face
[a]ham face
~[a]ll$ schwa
[a]ll$ north
[al]m start
[ol]m goat
[al]k north
w[a] lot
[o]ld goat
[i]nd$ price
[i]ld$ price
[i]lde$ price
[y]ld price
[e]! fleece
[o]! goat
[u]! goose
~[y]$ fleece
~[i]! fleece
[y]$ price
[i]! price
~[a] schwa
~[e] schwa
~[o] schwa
~[u] schwa
[a] trap
[e] dress
[i] kit
[y] kit
[o] lot
[u] strut
