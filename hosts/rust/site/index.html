<h1>Shop</h1>
<esi:include src="parts/nav.html"/>
<esi:include src="parts/offers.html"><p>No offers today.</p></esi:include>
<footer>Goodbye</footer>
