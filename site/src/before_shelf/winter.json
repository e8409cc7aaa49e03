{"snow":{"lying":[0,0,0,0,0,0,0,0,0,0,0,0,0,0,0,0,0,0,0,0,0,0,0,0,0,0,0,0,0,0,0,0,0,0,0,0,9,12,13,7,7,6,6,8,11,0,0,0,0,0,0,0,0,0,0,0,0,0,0,0,0,10,12,11,15,10,8,10,6,10,17,18,16,16,0,0,0,0,0,0,0,0,0,0,0,0,6,6,15,8,6,8,10,14,9,11,20,24,24,20,15,12,8,0,0,0,0,0,0,0,0,0,6,8,8,11,6,5,6,14,14,12,19,21,23,24,19,20,16,16,6,0,0,0,0,0,0,0,7,6,11,14,8,6,8,13,15,15,3,3,3,23,21,23,22,14,11,7,9,0,0,0,0,0,0,7,8,17,9,8,9,19,21,19,16,3,2,2,17,11,18,22,11,9,13,15,0,0,0,0,0,6,7,9,12,7,9,22,25,22,19,14,3,3,3,6,6,17,17,11,17,20,20,14,0,0,0,0,6,11,16,10,10,3,3,3,22,16,10,7,0,11,9,5,14,10,16,20,19,20,13,0,0,0,5,9,14,10,11,15,3,3,4,20,9,0,0,0,0,0,11,10,3,3,2,18,16,8,5,0,0,6,6,7,10,15,22,3,2,2,0,0,0,8,5,14,0,0,0,2,3,3,16,9,6,8,0,0,5,5,8,16,19,19,26,0,0,0,7,8,5,9,16,14,18,0,3,3,3,7,11,13,9,0,0,6,5,6,11,20,21,20,25,19,0,8,4,10,18,19,15,22,0,0,0,11,17,19,18,10,0,0,6,6,7,19,24,23,18,14,5,0,4,8,18,21,20,20,21,23,0,23,14,21,18,15,14,0,0,8,7,3,2,3,23,16,6,5,0,6,13,17,18,17,20,22,15,0,14,10,17,17,16,11,0,0,7,6,2,3,3,0,0,0,0,0,4,5,6,7,9,18,18,13,0,12,18,23,24,19,13,0,0,7,6,3,3,3,22,8,5,5,4,5,4,7,9,12,16,13,0,0,22,21,22,22,18,9,0,0,6,6,5,6,6,7,7,5,5,4,3,8,16,17,14,12,14,0,3,3,3,23,18,10,8,0,0,0,4,6,5,8,13,7,4,6,5,9,17,20,22,19,11,12,0,3,3,3,18,10,6,0,0,0,0,5,5,6,12,8,3,6,9,7,19,23,22,24,16,11,0,0,3,3,2,6,4,6,0,0,0,0,0,4,4,5,4,6,11,6,3,3,4,27,21,12,16,0,14,6,6,6,6,4,0,0,0,0,0,0,4,4,4,5,12,5,3,3,3,3,0,0,0,0,0,10,5,7,8,6,5,0,0,0,0,0,0,0,4,4,3,6,3,4,2,3,3,27,21,11,15,10,5,11,11,8,6,0,0,0,0,0,0,0,0,0,5,4,5,3,3,4,4,5,7,7,6,7,6,8,14,8,5,0,0,0,0,0,0,0,0,0,0,0,0,4,4,4,5,5,7,6,7,5,5,6,6,8,0,0,0,0,0,0,0,0,0,0,0,0,0,0,0,0,5,6,5,6,6,7,5,7,5,0,0,0,0,0,0,0,0,0,0,0,0,0,0,0,0,0,0,0,0,0,0,0,0,0,0,0,0,0,0,0,0,0,0,0,0],"snowmen":[0,0,0,0,0,0,0,0,0,0,0,0,0,0,0,0,0,0,0,0,0,0,0,0,0,0,0,0,0,0,0,0,0,0,0,0,0,0,0,0,0,0,0,0,0,0,0,0,0,0,0,0,0,0,0,0,0,0,0,0,0,0,0,0,0,0,0,0,0,0,0,0,0,0,0,0,0,0,0,0,0,0,0,0,0,0,0,0,0,0,0,0,0,0,0,0,0,0,0,0,0,0,0,0,0,0,0,0,0,0,0,0,0,0,0,0,0,0,0,0,0,0,0,0,0,0,0,0,0,0,0,0,0,0,0,0,0,0,0,0,0,0,0,0,0,0,0,0,0,0,0,0,0,0,0,0,0,0,0,0,0,0,0,0,0,0,0,0,0,0,0,0,0,0,0,0,0,0,0,0,0,0,0,0,0,0,0,0,0,0,0,0,0,0,0,0,0,0,0,0,0,0,0,0,0,0,0,0,0,0,0,0,0,0,0,0,0,0,0,0,0,0,0,0,0,0,0,0,0,0,0,0,0,0,0,0,0,0,0,0,0,0,0,0,0,0,0,0,0,0,0,0,0,0,0,0,0,0,0,0,0,0,0,0,0,0,0,0,0,0,0,0,0,0,0,0,0,0,0,0,0,0,0,0,18,0,0,0,0,0,0,0,0,0,0,0,0,0,0,0,0,0,0,0,0,0,0,0,0,0,0,0,0,0,0,0,0,0,0,0,0,0,0,0,0,0,0,0,0,0,0,0,0,18,0,0,0,0,0,0,0,0,0,0,0,0,0,0,0,0,0,0,0,0,0,0,0,0,0,0,0,0,0,0,0,0,0,0,0,0,0,0,0,0,0,0,0,0,0,0,0,0,0,0,0,0,0,0,0,0,0,0,0,0,0,0,0,0,0,0,0,0,0,0,0,0,0,0,0,0,0,0,0,0,0,0,0,0,0,0,0,0,0,0,0,0,0,0,0,0,0,0,0,0,0,0,0,0,0,0,0,0,0,0,0,0,0,0,0,0,0,0,0,0,0,0,0,0,0,0,0,0,0,0,0,0,0,0,0,0,0,0,0,0,0,0,0,0,0,0,0,0,0,0,0,0,0,0,0,0,0,0,0,0,0,0,0,0,0,0,0,0,0,0,0,0,0,0,0,0,0,0,0,0,0,0,0,0,0,0,0,0,0,0,0,0,0,0,0,0,0,0,0,0,0,0,0,0,0,0,0,0,0,0,0,0,0,0,0,0,0,0,0,0,0,0,0,0,0,0,0,0,0,0,0,0,0,0,0,0,0,0,0,0,0,0,0,0,0,0,0,0,0,0,0,0,0,0,0,0,0,0,0,0,0,0,0,0,0,0,0,0,0,0,0,0,0,0,0,0,0,0,0,0,0,0,0,0,0,0,0,0,0,0,0,0,0,0,0,0,0,0,0,0,0,0,0,0,0,0,0,0,0,0,0,0,0,0,0,0,0,0,0,0,0,0,0,0,0,0,0,0,0,0,0,0,0,0,0,0,0,0,0,0,0,0,0,0,0,0,0,0,0,0,0,0,0,0,0,0,0,0,0,0,0,0,0,0,0,0,0,0,0,0,0,0,0,0,0,0,0,0,0,0,0,0,0,0,0,0,0,0,0,0,0,0,0,0,0],"airborne":0},"diary":{"mornings":[{"number":1,"weather":"A blizzard from the northwest. The deepest drift stood 25 shovelfuls high, and 5,000 had been in the air.","entries":[{"time":"7:06","text":"Ivo was first out, and cleared the step at The Old Forge.","shovelfuls":23},{"time":"7:36","text":"Marta dug through to Ada, Tom and Pip at Rose Cottage.","shovelfuls":96},{"time":"7:50","text":"Ada made a snowman in a top hat."},{"time":"8:24","text":"Ada battled through to Nils and Greta at Holly End.","shovelfuls":122},{"time":"8:51","text":"Nils dug through to Miss Okafor at The Schoolhouse.","shovelfuls":75},{"time":"9:02","text":"Miss Okafor made a snowman with a red scarf."},{"time":"9:18","text":"Miss Okafor dug through to Gran at Wren House.","shovelfuls":77},{"time":"9:50","text":"Gran dug through to Mr. Novak and Milena at The Bakery.","shovelfuls":81}],"ending":"Every door was joined to every other, and the kettles went on."},{"number":2,"weather":"A blizzard from the southwest. The deepest drift stood 24 shovelfuls high, and 4,426 had been in the air.","entries":[{"time":"7:05","text":"Nils was first out, and cleared the step at Holly End.","shovelfuls":16},{"time":"7:17","text":"Greta made a snowman in a top hat."},{"time":"7:29","text":"Greta soon reached Miss Okafor at The Schoolhouse.","shovelfuls":64},{"time":"7:43","text":"Miss Okafor made a snowman from the spoil."},{"time":"7:50","text":"Miss Okafor soon reached Gran at Wren House.","shovelfuls":55},{"time":"8:20","text":"Gran dug through to Mr. Novak and Milena at The Bakery.","shovelfuls":79},{"time":"8:37","text":"Mr. Novak made a snowman in a top hat."},{"time":"8:47","text":"Mr. Novak soon reached Ada, Tom and Pip at Rose Cottage.","shovelfuls":63},{"time":"9:09","text":"Ada soon reached Ivo and Marta at The Old Forge.","shovelfuls":50}],"ending":"Every door was joined to every other, and the kettles went on."},{"number":3,"weather":"A blizzard from the southwest. The deepest drift stood 25 shovelfuls high, and 4,413 had been in the air.","entries":[{"time":"7:01","text":"Mr. Novak was first out, and cleared the step at The Bakery.","shovelfuls":3},{"time":"7:16","text":"Milena made a snowman on the way."},{"time":"7:27","text":"Milena soon reached Ada, Tom and Pip at Rose Cottage.","shovelfuls":66},{"time":"7:45","text":"Ada made a snowman with a red scarf."},{"time":"7:49","text":"Ada soon reached Ivo and Marta at The Old Forge.","shovelfuls":47},{"time":"8:16","text":"Mr. Novak soon reached Gran at Wren House.","shovelfuls":65},{"time":"8:36","text":"Gran soon reached Miss Okafor at The Schoolhouse.","shovelfuls":48},{"time":"9:02","text":"Miss Okafor dug through to Nils and Greta at Holly End.","shovelfuls":74}],"ending":"Every door was joined to every other, and the kettles went on."}]},"cleared":[230,255,256,257,258,259,280,281,282,286,287,288,305,306,307,315,334,342,343,344,361,370,388,397,411,412,413,414,415,424,450,451,477,504,530,531,557,580,581,582,583,584],"ticks_dug":491,"progress":{"resting":{"home":4,"number":0},"shovelfuls":0}}