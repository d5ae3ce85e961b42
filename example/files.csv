path,width,height,bytes
img/harbor.jpg,2400,1600,910000
img/harbor-1600.jpg,1600,1067,420000
img/harbor-1500.jpg,1500,1000,380000
img/harbor-800.jpg,800,533,120000
img/harbor-600.jpg,600,600,95000
img/dunes.jpg,1067,1600,390000
img/dunes-800.jpg,533,800,105000
img/pier.jpg,1600,900,310000
img/pier-800.jpg,800,450,88000
