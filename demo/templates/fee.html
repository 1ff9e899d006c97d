<p>Delivery is {{?has_fee}}{{fee}}{{:}}free{{/}}.</p>