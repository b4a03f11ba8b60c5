McKenzie Mackenzie
McDonald Macdonald
McIntyre Macintyre
McArthur Macarthur
McPherson Macpherson
McKay Mackay
McLean Maclean McLane
McLeod Macleod McCloud
McLachlan McLaughlin
Stuart Stewart
Stuarts Stewarts
Shaws Shores
Shaw Shore
Moores Moors Mores
Pearce Pierce Peirce
Pearces Pierces
Pearson Pierson
Piers Peers
Weir Wier
Hughes Hews
Lloyds Loyds
Thomson Thompson Tomson
Thomas Tomas
Browns Brownes
Greens Greenes
Smith Smyth
Stephens Stevens
Stephenson Stevenson
Lee Lea Leigh
Ashley Ashleigh
Geoffrey Jeffrey Jeffery
Johnston Johnstone
Sean Shaun Shawn
Meyers Myers
Kerr Curr
Kerrs Currs
Carrs Cars Karrs
Barr Bar
Howes Hows
Lowes Lows
Rowe Roe
Bourke Burke Berk
Berry Bury
Hayes Hays Haze
Dickson Dixon
Cox Cocks
Cooks Cookes
Knights Nights
Ayres Airs Eyres
Marshall Marshal
Taylors Tailors
Baileys Bayleys Baillies
Daley Daly Daily
Reilly Riley
Holmes Homes
Byrnes Burns
Forrest Forest
Millers Millars
Gordon Gorden
Reid Reed Read Reade
Reids Reeds
Neil Neal Neale
Allen Allan Alan
Clarkes Clarks
Greys Grays
Whites Whytes
Wrights Rights
Phillips Philips
Nichols Nicholls Nickels
Nicholson Nicolson
Mathews Matthews
Lawrence Laurence
Lewis Louis
Francis Frances
Davis Davies
Fraser Frazer
Gibbs Gibbes
Graham Grahame Graeme
Harvey Hervey
Irwin Erwin
Jamieson Jameson
Kelly Kelley
Kane Cain Caine
Lindsay Lindsey Linsey
Lyons Lions
Main Maine Mayne
Mann Man
Moyle Moil
Paterson Patterson
Payne Paine Pain
Peel Peal Peele
Rodgers Rogers
Rhodes Rodes
Sayers Sayres
Sheppard Shepherd
Simms Sims
Sinclair Sinclaire
Steel Steele
Storey Story
Sydney Sidney
Tait Tate
Waite Weight
Walsh Walshe
Ware Wear
Whelan Wheelan
Wild Wilde Wyld
Wood Woode
Yates Yeats
Young Yung
Boar Bore
Course Coarse
Currie Curry
Dyer Dier
Flower Flour
Flowers Flours
Hall Haul
Halls Hauls
Hart Heart
Heard Herd Hurd
Horse Hoarse
Maize Maze Mays
Pauls Palls
Plains Planes
Rose Rows
Sale Sail
Vale Veil
Wales Whales
Ewe Yew
Dawes Doors
Coombs Coombes
