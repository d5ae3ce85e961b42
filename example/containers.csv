container,width,columns,up_to
main,1200,,
.grid,1200,2,
.grid,1200,1,600
