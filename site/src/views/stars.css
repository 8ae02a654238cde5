.stars { color: #96660a; letter-spacing: 0.15em }
