.price-grid { display: grid; grid-template-columns: auto repeat(2, minmax(0, 1fr)); gap: 0.5rem 0.75rem }
.service-name { padding-top: 0.3rem }
