   /*
 $ ?
   *
