Student,Warm-up,Motion,Energy,Quiz 1,Quiz 2,Midterm
Ada Okafor,2,50,,17,excused,70
Ben Ruiz,10,92.5,,12,,88
Chen Wei,9,to come,,excused,excused,91
