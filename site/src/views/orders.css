.orders { display: grid; grid-template-columns: repeat(auto-fill, minmax(14.8rem, 1fr)); gap: 0.6rem }
.alert { margin-bottom: 0.6rem }
