name,edition,at
Ann,paperback,end
Bo,large print,90
Cy,audio,1:50:00
Dee,paperback,ch 4
