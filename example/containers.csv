container,width,columns
main,1200,
.grid,1200,2
