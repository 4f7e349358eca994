textarea { min-height: 13rem; max-height: 20rem; line-height: 1.6 }
.found { margin-top: 0.4rem; font-size: 0.85rem }
