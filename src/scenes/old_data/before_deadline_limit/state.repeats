5Pq‚q’“õ‰ÇÀŠ©~Â¢ŒÅÖ;Øœù!™­ƒÌ<¬