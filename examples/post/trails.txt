Falls 2.5
Ridge 6
