åQÏ6„­ðžÅ<DglÿM$Ê²[ `‹™£FŠ)”^×U