.carried { opacity: 0.85 }
.landing { fill: #f5cf86; opacity: 0.8 }
