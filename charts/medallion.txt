# The top left quarter of a medallion rug.
# b blue, g green, k black, n navy, r red, w white, y yellow
mirror right: shared
mirror down: shared
density: 16x16

kkkkkkkkkkkkkkkkkkkkkkkkkkkkkkkkkkkkk
kyywwwbwwwbwwwbwwwbwwwbwwwbwwwbwwwbww
kyybwbbbwbbbwbbbwbbbwbbbwbbbwbbbwbbbw
kwbkkkkkkkkkkkkkkkkkkkkkkkkkkkkkkkkkk
kwwkynnnynnnwnnnnnnnnnnnwnnnnnnnnnnnw
kwbknwwwnnnwrwnnnngnnnnwrwnnnngnnnnwr
kbbknwrwnnwryrwnngygnnwryrwnngygnnwry
kwbknwwwnnnwrwnnnngnnnnwrwnnnngnnnnwr
kwwkynnnynnnwnnnnnnnnnnnwnnnnnnnnnnnw
kwbknnnnnkkkkkkkkkkkkkkkkkkkkkkkkkkkk
kbbknnwnnkybybybybybybybybybybybybyby
kwbknwrwnkbkkkkkkkkkkkkkkkkkkkkkkkkkk
kwwkwryrwkykyybbnnnwkrrrwrrrrrwrrrrrw
kwbknwrwnkbkybbnnnwkrrrrrrrrrrrrrrrrr
kbbknnwnnkykbbnnnwkrrnrrrrrnrrrrrnrrr
kwbknnnnnkbkbnnnwkrrnynrrrnynrrrnynrr
kwwknnnnnkyknnnwkrrrrnrrrrrnrrrrrnrrr
kwbknngnnkbknnwkrrrrrrrrrrrrrrrrrrrrr
kbbkngygnkyknwkrrrwrrrrrwrrrrrwrrrrrw
kwbknngnnkbkwkrrrrrrrrrrrrrrrrrrrrrrr
kwwknnnnnkykkrrnrrrrrnrrrrrnrrrrrnrrr
kwbknnnnnkbkrrnynrrrnynrrrnynrrrnynrr
kbbknnwnnkykrrrnrrrrrnrrrrrnrrrrrnrrr
kwbknwrwnkbkrrrrrrrrrrrrrrrrrrrrrrrrr
kwwkwryrwkykwrrrrrwrrrrrwrrrrrwrrrrrw
kwbknwrwnkbkrrrrrrrrrrrrrrrrrrrrrrrrr
kbbknnwnnkykrrrnrrrrrnrrrrrnrrrrrnrrr
kwbknnnnnkbkrrnynrrrnynrrrnynrrrnynrr
kwwknnnnnkykrrrnrrrrrnrrrrrnrrrrrnrrr
kwbknngnnkbkrrrrrrrrrrrrrrrrrrrrrrrrr
kbbkngygnkykwrrrrrwrrrrrwrrrrrwrrrrrw
kwbknngnnkbkrrrrrrrrrrrrrrrrrrrrrrrrK
kwwknnnnnkykrrrnrrrrrnrrrrrnrrrrrnrKW
kwbknnnnnkbkrrnynrrrnynrrrnynrrrnyKWN
kbbknnwnnkykrrrnrrrrrnrrrrrnrrrrrKWNY
kwbknwrwnkbkrrrrrrrrrrrrrrrrrrrrrrKWN
kwwkwryrwkykwrrrrrwrrrrrwrrrrrwrrrrKW
kwbknwrwnkbkrrrrrrrrrrrrrrrrrrrrrrrrK
kbbknnwnnkykrrrnrrrrrnrrrrrnrrrrrnrKW
kwbknnnnnkbkrrnynrrrnynrrrnynrrrnyKWN
kwwknnnnnkykrrrnrrrrrnrrrrrnrrrrrKWNN
kwbknngnnkbkrrrrrrrrrrrrrrrrrrrrKWNNN
kbbkngygnkykwrrrrrwrrrrrwrrrrrwKWNNNY
kwbknngnnkbkrrrrrrrrrrrrrrrrrrKWNNNYB
kwwknnnnnkykrrrnrrrrrnrrrrrnrKWNNNYBB
kwbknnnnnkbkrrnynrrrnynrrrnyKWNNNYBBW
kbbknnwnnkykrrrnrrrrrnrrrrrKWNNNYBBWR
kwbknwrwnkbkrrrrrrrrrrrrrrKWNNNYBBWRY
kwwkwryrwkykwrrrrrwrrrrrwKWNNNYBBWRYY
