chapter,paperback,large print,audio
1,1,3,0:00:40
2,24,41,0:48:10
3,51,86+,1:45:00
4,80,135,2:46:30
Epilogue,112,190,3:54:00
end,120,204,4:11:20
