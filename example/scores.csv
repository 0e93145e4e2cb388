Student,Warm-up,Motion,Energy,Lab report,Quiz 1,Quiz 2,Midterm,Final
Ada Okafor,2,50,90,45,17,excused,70,
Ben Ruiz,10,92.5,104,20,12,19,88,
Chen Wei,9,85,0,48,excused,excused,91,133
