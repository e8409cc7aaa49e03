{"name":"Mill Road","cottages":[[0,{"id":0,"plot":{"middle":251,"doorstep":305},"household":{"name":"Rose Cottage","residents":"Ada, Tom, Pip","paint":"red"}}],[1,{"id":1,"plot":{"middle":176,"doorstep":230},"household":{"name":"The Bakery","residents":"Mr. Novak, Milena","paint":"ochre"}}],[2,{"id":2,"plot":{"middle":290,"doorstep":344},"household":{"name":"Wren House","residents":"Gran","paint":"blue"}}],[3,{"id":3,"plot":{"middle":409,"doorstep":411},"household":{"name":"The Old Forge","residents":"Ivo, Marta","paint":"timber"}}],[4,{"id":4,"plot":{"middle":506,"doorstep":504},"household":{"name":"The Schoolhouse","residents":"Miss Okafor","paint":"cream"}}],[5,{"id":5,"plot":{"middle":578,"doorstep":580},"household":{"name":"Holly End","residents":"Nils, Greta","paint":"green"}}]],"props":[[193,"fir"],[114,"fir"],[90,"fir"],[145,"fir"],[272,"fir"],[99,"fir"],[155,"fir"],[212,"fir"],[402,"fir"],[600,"fir"],[544,"fir"],[666,"fir"],[308,"lamp"],[368,"lamp"],[467,"lamp"],[555,"lamp"],[416,"fence"],[417,"fence"],[418,"fence"],[419,"fence"],[420,"fence"],[447,"fence"],[474,"fence"],[179,"fence"],[206,"fence"],[233,"fence"],[260,"fence"],[398,"fence"],[399,"fence"],[400,"fence"],[327,"fence"],[328,"fence"],[329,"fence"],[330,"fence"],[364,"fir"]]}