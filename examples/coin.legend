edges stop
$  start east
?  choose north,south toss a coin
/  mirror /
*  do cheer
*  heading south do groan
