.map { position: relative; container-type: inline-size; overflow: hidden; border-radius: 13px 13px 0 0 }
.map > svg { display: block; width: 100% }
