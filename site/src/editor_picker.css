.candidate { max-width: min(28rem, 75vw); padding-block: .4rem }
.candidate small { overflow: hidden; text-overflow: ellipsis; white-space: nowrap }
