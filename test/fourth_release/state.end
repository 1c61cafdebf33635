
2597158332 43561 62 2 5391
