<svg xmlns="http://www.w3.org/2000/svg" width="210.00mm" height="297.00mm" viewBox="0 0 210.00 297.00" font-family="Helvetica, Arial, sans-serif">
<desc id="chair-design">{&quot;seat&quot;:{&quot;height&quot;:450.0,&quot;slope&quot;:3.0,&quot;thickness&quot;:45.0,&quot;depth&quot;:400.0,&quot;front_width&quot;:460.0,&quot;back_width&quot;:400.0},&quot;front&quot;:{&quot;from_centre&quot;:160.0,&quot;from_front&quot;:70.0,&quot;splay&quot;:10.0,&quot;rake&quot;:8.0},&quot;back&quot;:{&quot;from_centre&quot;:125.0,&quot;from_front&quot;:330.0,&quot;splay&quot;:12.0,&quot;rake&quot;:-20.0},&quot;stock&quot;:{&quot;leg&quot;:36.0,&quot;hole&quot;:25.0,&quot;top_trim&quot;:6.0,&quot;foot_trim&quot;:15.0},&quot;rails&quot;:{&quot;diameter&quot;:16.0,&quot;tenon&quot;:24.0,&quot;front&quot;:210.0,&quot;back&quot;:210.0,&quot;sides&quot;:170.0}}</desc>
<rect width="100%" height="100%" fill="white"/>
<text x="14.00" y="18.00" font-size="6.00" font-weight="bold" text-anchor="start" fill="black">Chair leg angle sheet</text>
<text x="196.00" y="18.00" font-size="2.50" font-weight="normal" text-anchor="end" fill="#555555">Millimetres and degrees. Left and right are the sitter&#39;s.</text>
<text x="14.00" y="25.00" font-size="3.20" font-weight="normal" text-anchor="start" fill="black">No flags.</text>
<text x="59.50" y="31.20" font-size="3.20" font-weight="bold" text-anchor="middle" fill="black">Top (front ↑)</text>
<polyline points="36.10,48.25 25.65,36.83" stroke="#c9a877" stroke-width="5.27" stroke-dasharray="none" fill="none" fill-opacity="0.6"/>
<polyline points="82.90,48.25 93.35,36.83" stroke="#c9a877" stroke-width="5.27" stroke-dasharray="none" fill="none" fill-opacity="0.6"/>
<polyline points="41.22,86.22 29.37,103.57" stroke="#c9a877" stroke-width="5.27" stroke-dasharray="none" fill="none" fill-opacity="0.6"/>
<polyline points="77.78,86.22 89.63,103.57" stroke="#c9a877" stroke-width="5.27" stroke-dasharray="none" fill="none" fill-opacity="0.6"/>
<polyline points="30.30,44.35 34.34,93.24" stroke="#8a9a72" stroke-width="2.34" stroke-dasharray="none" fill="none" fill-opacity="0.6"/>
<polyline points="88.70,44.35 84.66,93.24" stroke="#8a9a72" stroke-width="2.34" stroke-dasharray="none" fill="none" fill-opacity="0.6"/>
<polyline points="33.79,42.80 85.21,42.80" stroke="#8a9a72" stroke-width="2.34" stroke-dasharray="none" fill="none" fill-opacity="0.6"/>
<polyline points="38.47,94.18 80.53,94.18" stroke="#8a9a72" stroke-width="2.34" stroke-dasharray="none" fill="none" fill-opacity="0.6"/>
<polyline points="25.86,38.02 93.14,38.02 88.75,96.45 30.25,96.45 25.86,38.02" stroke="black" stroke-width="0.25" stroke-dasharray="none" fill="#eadfc8" fill-opacity="0.6"/>
<polyline points="36.10,48.25 59.50,66.87" stroke="#004a99" stroke-width="0.25" stroke-dasharray="1.5 0.8" fill="none" fill-opacity="0.6"/>
<polyline points="37.92,48.25 37.86,47.77 37.68,47.33 37.39,46.95 37.01,46.66 36.57,46.48 36.10,46.42 35.62,46.48 35.18,46.66 34.80,46.95 34.51,47.33 34.33,47.77 34.27,48.25 34.33,48.72 34.51,49.16 34.80,49.54 35.18,49.83 35.62,50.01 36.10,50.07 36.57,50.01 37.01,49.83 37.39,49.54 37.68,49.16 37.86,48.72 37.92,48.25" stroke="#5a4325" stroke-width="0.25" stroke-dasharray="none" fill="#5a4325" fill-opacity="0.6"/>
<polyline points="82.90,48.25 59.50,66.87" stroke="#004a99" stroke-width="0.25" stroke-dasharray="1.5 0.8" fill="none" fill-opacity="0.6"/>
<polyline points="84.73,48.25 84.67,47.77 84.49,47.33 84.20,46.95 83.82,46.66 83.38,46.48 82.90,46.42 82.43,46.48 81.99,46.66 81.61,46.95 81.32,47.33 81.14,47.77 81.08,48.25 81.14,48.72 81.32,49.16 81.61,49.54 81.99,49.83 82.43,50.01 82.90,50.07 83.38,50.01 83.82,49.83 84.20,49.54 84.49,49.16 84.67,48.72 84.73,48.25" stroke="#5a4325" stroke-width="0.25" stroke-dasharray="none" fill="#5a4325" fill-opacity="0.6"/>
<polyline points="41.22,86.22 59.50,54.97" stroke="#004a99" stroke-width="0.25" stroke-dasharray="1.5 0.8" fill="none" fill-opacity="0.6"/>
<polyline points="43.04,86.22 42.98,85.75 42.80,85.31 42.51,84.93 42.13,84.64 41.69,84.46 41.22,84.40 40.74,84.46 40.30,84.64 39.92,84.93 39.63,85.31 39.45,85.75 39.39,86.22 39.45,86.70 39.63,87.14 39.92,87.52 40.30,87.81 40.74,87.99 41.22,88.05 41.69,87.99 42.13,87.81 42.51,87.52 42.80,87.14 42.98,86.70 43.04,86.22" stroke="#5a4325" stroke-width="0.25" stroke-dasharray="none" fill="#5a4325" fill-opacity="0.6"/>
<polyline points="77.78,86.22 59.50,54.97" stroke="#004a99" stroke-width="0.25" stroke-dasharray="1.5 0.8" fill="none" fill-opacity="0.6"/>
<polyline points="79.61,86.22 79.55,85.75 79.37,85.31 79.08,84.93 78.70,84.64 78.26,84.46 77.78,84.40 77.31,84.46 76.87,84.64 76.49,84.93 76.20,85.31 76.02,85.75 75.96,86.22 76.02,86.70 76.20,87.14 76.49,87.52 76.87,87.81 77.31,87.99 77.78,88.05 78.26,87.99 78.70,87.81 79.08,87.52 79.37,87.14 79.55,86.70 79.61,86.22" stroke="#5a4325" stroke-width="0.25" stroke-dasharray="none" fill="#5a4325" fill-opacity="0.6"/>
<text x="150.50" y="31.20" font-size="3.20" font-weight="bold" text-anchor="middle" fill="black">Side (front →)</text>
<polyline points="172.45,43.70 183.87,102.42" stroke="#c9a877" stroke-width="5.27" stroke-dasharray="none" fill="none" fill-opacity="0.6"/>
<polyline points="172.45,43.70 183.87,102.42" stroke="#c9a877" stroke-width="5.27" stroke-dasharray="none" fill="none" fill-opacity="0.6"/>
<polyline points="134.48,45.69 117.13,102.42" stroke="#c9a877" stroke-width="5.27" stroke-dasharray="none" fill="none" fill-opacity="0.6"/>
<polyline points="134.48,45.69 117.13,102.42" stroke="#c9a877" stroke-width="5.27" stroke-dasharray="none" fill="none" fill-opacity="0.6"/>
<polyline points="176.35,77.55 127.46,77.55" stroke="#8a9a72" stroke-width="2.34" stroke-dasharray="none" fill="none" fill-opacity="0.6"/>
<polyline points="176.35,77.55 127.46,77.55" stroke="#8a9a72" stroke-width="2.34" stroke-dasharray="none" fill="none" fill-opacity="0.6"/>
<polyline points="177.90,71.70 177.90,71.70" stroke="#8a9a72" stroke-width="2.34" stroke-dasharray="none" fill="none" fill-opacity="0.6"/>
<polyline points="126.52,71.70 126.52,71.70" stroke="#8a9a72" stroke-width="2.34" stroke-dasharray="none" fill="none" fill-opacity="0.6"/>
<polyline points="182.33,36.59 123.91,39.66 124.25,46.23 182.68,43.17 182.33,36.59" stroke="black" stroke-width="0.25" stroke-dasharray="none" fill="#eadfc8" fill-opacity="0.6"/>
<polyline points="172.45,43.70 171.19,37.18" stroke="#5a4325" stroke-width="3.66" stroke-dasharray="none" fill="#5a4325" fill-opacity="0.6"/>
<polyline points="134.48,45.69 136.52,38.99" stroke="#5a4325" stroke-width="3.66" stroke-dasharray="none" fill="#5a4325" fill-opacity="0.6"/>
<polyline points="114.50,102.42 186.50,102.42" stroke="black" stroke-width="0.25" stroke-dasharray="none" fill="none" fill-opacity="0.6"/>
<polyline points="14.00,116.30 64.00,116.30" stroke="black" stroke-width="0.25" stroke-dasharray="none" fill="none" fill-opacity="0.6"/>
<text x="14.00" y="115.20" font-size="3.20" font-weight="bold" text-anchor="start" fill="black">Seat</text>
<text x="64.00" y="119.40" font-size="3.20" font-weight="normal" text-anchor="end" fill="black">450.0</text>
<text x="14.00" y="119.40" font-size="3.20" font-weight="normal" text-anchor="start" fill="black">Height</text>
<text x="64.00" y="123.60" font-size="3.20" font-weight="normal" text-anchor="end" fill="black">3.0°</text>
<text x="14.00" y="123.60" font-size="3.20" font-weight="normal" text-anchor="start" fill="black">Slope</text>
<text x="64.00" y="127.80" font-size="3.20" font-weight="normal" text-anchor="end" fill="black">45.0</text>
<text x="14.00" y="127.80" font-size="3.20" font-weight="normal" text-anchor="start" fill="black">Thickness</text>
<text x="64.00" y="132.00" font-size="3.20" font-weight="normal" text-anchor="end" fill="black">400.0</text>
<text x="14.00" y="132.00" font-size="3.20" font-weight="normal" text-anchor="start" fill="black">Depth</text>
<text x="64.00" y="136.20" font-size="3.20" font-weight="normal" text-anchor="end" fill="black">460.0</text>
<text x="14.00" y="136.20" font-size="3.20" font-weight="normal" text-anchor="start" fill="black">Front width</text>
<text x="64.00" y="140.40" font-size="3.20" font-weight="normal" text-anchor="end" fill="black">400.0</text>
<text x="14.00" y="140.40" font-size="3.20" font-weight="normal" text-anchor="start" fill="black">Back width</text>
<polyline points="14.00,148.20 64.00,148.20" stroke="black" stroke-width="0.25" stroke-dasharray="none" fill="none" fill-opacity="0.6"/>
<text x="14.00" y="147.10" font-size="3.20" font-weight="bold" text-anchor="start" fill="black">Front legs</text>
<text x="64.00" y="151.30" font-size="3.20" font-weight="normal" text-anchor="end" fill="black">160.0</text>
<text x="14.00" y="151.30" font-size="3.20" font-weight="normal" text-anchor="start" fill="black">From centre</text>
<text x="64.00" y="155.50" font-size="3.20" font-weight="normal" text-anchor="end" fill="black">70.0</text>
<text x="14.00" y="155.50" font-size="3.20" font-weight="normal" text-anchor="start" fill="black">From front</text>
<text x="64.00" y="159.70" font-size="3.20" font-weight="normal" text-anchor="end" fill="black">10.0°</text>
<text x="14.00" y="159.70" font-size="3.20" font-weight="normal" text-anchor="start" fill="black">Splay</text>
<text x="64.00" y="163.90" font-size="3.20" font-weight="normal" text-anchor="end" fill="black">8.0°</text>
<text x="14.00" y="163.90" font-size="3.20" font-weight="normal" text-anchor="start" fill="black">Rake</text>
<polyline points="14.00,171.70 64.00,171.70" stroke="black" stroke-width="0.25" stroke-dasharray="none" fill="none" fill-opacity="0.6"/>
<text x="14.00" y="170.60" font-size="3.20" font-weight="bold" text-anchor="start" fill="black">Back legs</text>
<text x="64.00" y="174.80" font-size="3.20" font-weight="normal" text-anchor="end" fill="black">125.0</text>
<text x="14.00" y="174.80" font-size="3.20" font-weight="normal" text-anchor="start" fill="black">From centre</text>
<text x="64.00" y="179.00" font-size="3.20" font-weight="normal" text-anchor="end" fill="black">330.0</text>
<text x="14.00" y="179.00" font-size="3.20" font-weight="normal" text-anchor="start" fill="black">From front</text>
<text x="64.00" y="183.20" font-size="3.20" font-weight="normal" text-anchor="end" fill="black">12.0°</text>
<text x="14.00" y="183.20" font-size="3.20" font-weight="normal" text-anchor="start" fill="black">Splay</text>
<text x="64.00" y="187.40" font-size="3.20" font-weight="normal" text-anchor="end" fill="black">-20.0°</text>
<text x="14.00" y="187.40" font-size="3.20" font-weight="normal" text-anchor="start" fill="black">Rake</text>
<polyline points="14.00,195.20 64.00,195.20" stroke="black" stroke-width="0.25" stroke-dasharray="none" fill="none" fill-opacity="0.6"/>
<text x="14.00" y="194.10" font-size="3.20" font-weight="bold" text-anchor="start" fill="black">Leg stock</text>
<text x="64.00" y="198.30" font-size="3.20" font-weight="normal" text-anchor="end" fill="black">36.0</text>
<text x="14.00" y="198.30" font-size="3.20" font-weight="normal" text-anchor="start" fill="black">Leg diameter</text>
<text x="64.00" y="202.50" font-size="3.20" font-weight="normal" text-anchor="end" fill="black">25.0</text>
<text x="14.00" y="202.50" font-size="3.20" font-weight="normal" text-anchor="start" fill="black">Hole diameter</text>
<text x="64.00" y="206.70" font-size="3.20" font-weight="normal" text-anchor="end" fill="black">6.0</text>
<text x="14.00" y="206.70" font-size="3.20" font-weight="normal" text-anchor="start" fill="black">Top trim</text>
<text x="64.00" y="210.90" font-size="3.20" font-weight="normal" text-anchor="end" fill="black">15.0</text>
<text x="14.00" y="210.90" font-size="3.20" font-weight="normal" text-anchor="start" fill="black">Foot trim</text>
<polyline points="14.00,218.70 64.00,218.70" stroke="black" stroke-width="0.25" stroke-dasharray="none" fill="none" fill-opacity="0.6"/>
<text x="14.00" y="217.60" font-size="3.20" font-weight="bold" text-anchor="start" fill="black">Rails</text>
<text x="64.00" y="221.80" font-size="3.20" font-weight="normal" text-anchor="end" fill="black">16.0</text>
<text x="14.00" y="221.80" font-size="3.20" font-weight="normal" text-anchor="start" fill="black">Diameter</text>
<text x="64.00" y="226.00" font-size="3.20" font-weight="normal" text-anchor="end" fill="black">24.0</text>
<text x="14.00" y="226.00" font-size="3.20" font-weight="normal" text-anchor="start" fill="black">Tenon length</text>
<text x="64.00" y="230.20" font-size="3.20" font-weight="normal" text-anchor="end" fill="black">210.0</text>
<text x="14.00" y="230.20" font-size="3.20" font-weight="normal" text-anchor="start" fill="black">Front height</text>
<text x="64.00" y="234.40" font-size="3.20" font-weight="normal" text-anchor="end" fill="black">210.0</text>
<text x="14.00" y="234.40" font-size="3.20" font-weight="normal" text-anchor="start" fill="black">Back height</text>
<text x="64.00" y="238.60" font-size="3.20" font-weight="normal" text-anchor="end" fill="black">170.0</text>
<text x="14.00" y="238.60" font-size="3.20" font-weight="normal" text-anchor="start" fill="black">Side height</text>
<text x="64.00" y="242.80" font-size="3.20" font-weight="normal" text-anchor="end" fill="black">none</text>
<text x="14.00" y="242.80" font-size="3.20" font-weight="normal" text-anchor="start" fill="black">Diagonal L</text>
<text x="64.00" y="247.00" font-size="3.20" font-weight="normal" text-anchor="end" fill="black">none</text>
<text x="14.00" y="247.00" font-size="3.20" font-weight="normal" text-anchor="start" fill="black">Diagonal R</text>
<polyline points="76.00,116.30 196.00,116.30" stroke="black" stroke-width="0.25" stroke-dasharray="none" fill="none" fill-opacity="0.6"/>
<text x="76.00" y="115.20" font-size="3.20" font-weight="bold" text-anchor="start" fill="black">Drilling</text>
<text x="130.00" y="115.20" font-size="3.20" font-weight="bold" text-anchor="end" fill="black">Front L</text>
<text x="152.00" y="115.20" font-size="3.20" font-weight="bold" text-anchor="end" fill="black">Front R</text>
<text x="174.00" y="115.20" font-size="3.20" font-weight="bold" text-anchor="end" fill="black">Back L</text>
<text x="196.00" y="115.20" font-size="3.20" font-weight="bold" text-anchor="end" fill="black">Back R</text>
<text x="76.00" y="119.40" font-size="3.20" font-weight="normal" text-anchor="start" fill="black">Sight line</text>
<text x="130.00" y="119.40" font-size="3.20" font-weight="normal" text-anchor="end" fill="black">-51.4°</text>
<text x="152.00" y="119.40" font-size="3.20" font-weight="normal" text-anchor="end" fill="black">+51.4°</text>
<text x="174.00" y="119.40" font-size="3.20" font-weight="normal" text-anchor="end" fill="black">-149.7°</text>
<text x="196.00" y="119.40" font-size="3.20" font-weight="normal" text-anchor="end" fill="black">+149.7°</text>
<text x="76.00" y="123.60" font-size="3.20" font-weight="normal" text-anchor="start" fill="black">Crosses at</text>
<text x="130.00" y="123.60" font-size="3.20" font-weight="normal" text-anchor="end" fill="black">197.5</text>
<text x="152.00" y="123.60" font-size="3.20" font-weight="normal" text-anchor="end" fill="black">197.5</text>
<text x="174.00" y="123.60" font-size="3.20" font-weight="normal" text-anchor="end" fill="black">116.0</text>
<text x="196.00" y="123.60" font-size="3.20" font-weight="normal" text-anchor="end" fill="black">116.0</text>
<text x="76.00" y="127.80" font-size="3.20" font-weight="normal" text-anchor="start" fill="black">Tilt</text>
<text x="130.00" y="127.80" font-size="3.20" font-weight="normal" text-anchor="end" fill="black">12.7°</text>
<text x="152.00" y="127.80" font-size="3.20" font-weight="normal" text-anchor="end" fill="black">12.7°</text>
<text x="174.00" y="127.80" font-size="3.20" font-weight="normal" text-anchor="end" fill="black">22.9°</text>
<text x="196.00" y="127.80" font-size="3.20" font-weight="normal" text-anchor="end" fill="black">22.9°</text>
<text x="76.00" y="132.00" font-size="3.20" font-weight="normal" text-anchor="start" fill="black">Bevel</text>
<text x="130.00" y="132.00" font-size="3.20" font-weight="normal" text-anchor="end" fill="black">77.3°</text>
<text x="152.00" y="132.00" font-size="3.20" font-weight="normal" text-anchor="end" fill="black">77.3°</text>
<text x="174.00" y="132.00" font-size="3.20" font-weight="normal" text-anchor="end" fill="black">67.1°</text>
<text x="196.00" y="132.00" font-size="3.20" font-weight="normal" text-anchor="end" fill="black">67.1°</text>
<text x="76.00" y="136.20" font-size="3.20" font-weight="normal" text-anchor="start" fill="black">Wood to edge</text>
<text x="130.00" y="136.20" font-size="3.20" font-weight="normal" text-anchor="end" fill="black">51.9</text>
<text x="152.00" y="136.20" font-size="3.20" font-weight="normal" text-anchor="end" fill="black">51.9</text>
<text x="174.00" y="136.20" font-size="3.20" font-weight="normal" text-anchor="end" fill="black">56.7</text>
<text x="196.00" y="136.20" font-size="3.20" font-weight="normal" text-anchor="end" fill="black">56.7</text>
<text x="76.00" y="140.40" font-size="2.50" font-weight="normal" text-anchor="start" fill="#555555">Mark and drill from the underside. A sight line is measured from straight ahead to the way the</text>
<text x="76.00" y="143.50" font-size="2.50" font-weight="normal" text-anchor="start" fill="#555555">foot points, + to the sitter&#39;s right, and crosses the centre line this far behind the front</text>
<text x="76.00" y="146.60" font-size="2.50" font-weight="normal" text-anchor="start" fill="#555555">edge. Tilt the drill toward the foot from square, or set a bevel from the seat&#39;s face.</text>
<polyline points="76.00,154.30 196.00,154.30" stroke="black" stroke-width="0.25" stroke-dasharray="none" fill="none" fill-opacity="0.6"/>
<text x="76.00" y="153.20" font-size="3.20" font-weight="bold" text-anchor="start" fill="black">Cut list</text>
<text x="152.00" y="153.20" font-size="3.20" font-weight="bold" text-anchor="end" fill="black">Clear</text>
<text x="174.00" y="153.20" font-size="3.20" font-weight="bold" text-anchor="end" fill="black">+ Joints</text>
<text x="196.00" y="153.20" font-size="3.20" font-weight="bold" text-anchor="end" fill="black">= Cut</text>
<text x="76.00" y="157.40" font-size="3.20" font-weight="normal" text-anchor="start" fill="black">Front legs ×2</text>
<text x="152.00" y="157.40" font-size="3.20" font-weight="normal" text-anchor="end" fill="black">415.1</text>
<text x="174.00" y="157.40" font-size="3.20" font-weight="normal" text-anchor="end" fill="black">74.6</text>
<text x="196.00" y="157.40" font-size="3.20" font-weight="normal" text-anchor="end" fill="black">489.7</text>
<text x="76.00" y="161.60" font-size="3.20" font-weight="normal" text-anchor="start" fill="black">Back legs ×2</text>
<text x="152.00" y="161.60" font-size="3.20" font-weight="normal" text-anchor="end" fill="black">413.5</text>
<text x="174.00" y="161.60" font-size="3.20" font-weight="normal" text-anchor="end" fill="black">81.8</text>
<text x="196.00" y="161.60" font-size="3.20" font-weight="normal" text-anchor="end" fill="black">495.3</text>
<text x="76.00" y="165.80" font-size="3.20" font-weight="normal" text-anchor="start" fill="black">Front rail</text>
<text x="152.00" y="165.80" font-size="3.20" font-weight="normal" text-anchor="end" fill="black">351.5</text>
<text x="174.00" y="165.80" font-size="3.20" font-weight="normal" text-anchor="end" fill="black">48.0</text>
<text x="196.00" y="165.80" font-size="3.20" font-weight="normal" text-anchor="end" fill="black">399.5</text>
<text x="76.00" y="170.00" font-size="3.20" font-weight="normal" text-anchor="start" fill="black">Back rail</text>
<text x="152.00" y="170.00" font-size="3.20" font-weight="normal" text-anchor="end" fill="black">287.6</text>
<text x="174.00" y="170.00" font-size="3.20" font-weight="normal" text-anchor="end" fill="black">48.0</text>
<text x="196.00" y="170.00" font-size="3.20" font-weight="normal" text-anchor="end" fill="black">335.6</text>
<text x="76.00" y="174.20" font-size="3.20" font-weight="normal" text-anchor="start" fill="black">Side rails ×2</text>
<text x="152.00" y="174.20" font-size="3.20" font-weight="normal" text-anchor="end" fill="black">335.4</text>
<text x="174.00" y="174.20" font-size="3.20" font-weight="normal" text-anchor="end" fill="black">48.0</text>
<text x="196.00" y="174.20" font-size="3.20" font-weight="normal" text-anchor="end" fill="black">383.4</text>
<text x="76.00" y="178.40" font-size="2.50" font-weight="normal" text-anchor="start" fill="#555555">Clear is along the centre line: from the underside to the floor, or from leg to leg. Joints are</text>
<text x="76.00" y="181.50" font-size="2.50" font-weight="normal" text-anchor="start" fill="#555555">the tenons, and a leg&#39;s slanted ends and trims. Add nothing to Cut.</text>
<polyline points="76.00,189.20 196.00,189.20" stroke="black" stroke-width="0.25" stroke-dasharray="none" fill="none" fill-opacity="0.6"/>
<text x="76.00" y="188.10" font-size="3.20" font-weight="bold" text-anchor="start" fill="black">Footprint</text>
<text x="130.00" y="188.10" font-size="3.20" font-weight="bold" text-anchor="end" fill="black">Front</text>
<text x="152.00" y="188.10" font-size="3.20" font-weight="bold" text-anchor="end" fill="black">Back</text>
<text x="174.00" y="188.10" font-size="3.20" font-weight="bold" text-anchor="end" fill="black">Depth</text>
<text x="196.00" y="188.10" font-size="3.20" font-weight="bold" text-anchor="end" fill="black">Diagonal</text>
<text x="76.00" y="192.30" font-size="3.20" font-weight="normal" text-anchor="start" fill="black">Centres</text>
<text x="130.00" y="192.30" font-size="3.20" font-weight="normal" text-anchor="end" fill="black">462.8</text>
<text x="152.00" y="192.30" font-size="3.20" font-weight="normal" text-anchor="end" fill="black">412.0</text>
<text x="174.00" y="192.30" font-size="3.20" font-weight="normal" text-anchor="end" fill="black">456.2</text>
<text x="196.00" y="192.30" font-size="3.20" font-weight="normal" text-anchor="end" fill="black">632.0</text>
<text x="76.00" y="196.50" font-size="2.50" font-weight="normal" text-anchor="start" fill="#555555">Between the centres of the feet.</text>
<polyline points="76.00,204.20 196.00,204.20" stroke="black" stroke-width="0.25" stroke-dasharray="none" fill="none" fill-opacity="0.6"/>
<text x="76.00" y="203.10" font-size="3.20" font-weight="bold" text-anchor="start" fill="black">Rail holes</text>
<text x="152.00" y="203.10" font-size="3.20" font-weight="bold" text-anchor="end" fill="black">In leg</text>
<text x="174.00" y="203.10" font-size="3.20" font-weight="bold" text-anchor="end" fill="black">Down</text>
<text x="196.00" y="203.10" font-size="3.20" font-weight="bold" text-anchor="end" fill="black">Angle</text>
<text x="76.00" y="207.30" font-size="3.20" font-weight="normal" text-anchor="start" fill="black">Front rail</text>
<text x="152.00" y="207.30" font-size="3.20" font-weight="normal" text-anchor="end" fill="black">Front L</text>
<text x="174.00" y="207.30" font-size="3.20" font-weight="normal" text-anchor="end" fill="black">194.8</text>
<text x="196.00" y="207.30" font-size="3.20" font-weight="normal" text-anchor="end" fill="black">80.1°</text>
<text x="76.00" y="211.50" font-size="3.20" font-weight="normal" text-anchor="start" fill="black">Front rail</text>
<text x="152.00" y="211.50" font-size="3.20" font-weight="normal" text-anchor="end" fill="black">Front R</text>
<text x="174.00" y="211.50" font-size="3.20" font-weight="normal" text-anchor="end" fill="black">194.8</text>
<text x="196.00" y="211.50" font-size="3.20" font-weight="normal" text-anchor="end" fill="black">80.1°</text>
<text x="76.00" y="215.70" font-size="3.20" font-weight="normal" text-anchor="start" fill="black">Back rail</text>
<text x="152.00" y="215.70" font-size="3.20" font-weight="normal" text-anchor="end" fill="black">Back L</text>
<text x="174.00" y="215.70" font-size="3.20" font-weight="normal" text-anchor="end" fill="black">186.0</text>
<text x="196.00" y="215.70" font-size="3.20" font-weight="normal" text-anchor="end" fill="black">78.7°</text>
<text x="76.00" y="219.90" font-size="3.20" font-weight="normal" text-anchor="start" fill="black">Back rail</text>
<text x="152.00" y="219.90" font-size="3.20" font-weight="normal" text-anchor="end" fill="black">Back R</text>
<text x="174.00" y="219.90" font-size="3.20" font-weight="normal" text-anchor="end" fill="black">186.0</text>
<text x="196.00" y="219.90" font-size="3.20" font-weight="normal" text-anchor="end" fill="black">78.7°</text>
<text x="76.00" y="224.10" font-size="3.20" font-weight="normal" text-anchor="start" fill="black">Left rail</text>
<text x="152.00" y="224.10" font-size="3.20" font-weight="normal" text-anchor="end" fill="black">Front L</text>
<text x="174.00" y="224.10" font-size="3.20" font-weight="normal" text-anchor="end" fill="black">235.6</text>
<text x="196.00" y="224.10" font-size="3.20" font-weight="normal" text-anchor="end" fill="black">78.4°</text>
<text x="76.00" y="228.30" font-size="3.20" font-weight="normal" text-anchor="start" fill="black">Left rail</text>
<text x="152.00" y="228.30" font-size="3.20" font-weight="normal" text-anchor="end" fill="black">Back L</text>
<text x="174.00" y="228.30" font-size="3.20" font-weight="normal" text-anchor="end" fill="black">227.2</text>
<text x="196.00" y="228.30" font-size="3.20" font-weight="normal" text-anchor="end" fill="black">74.4°</text>
<text x="76.00" y="232.50" font-size="3.20" font-weight="normal" text-anchor="start" fill="black">Right rail</text>
<text x="152.00" y="232.50" font-size="3.20" font-weight="normal" text-anchor="end" fill="black">Front R</text>
<text x="174.00" y="232.50" font-size="3.20" font-weight="normal" text-anchor="end" fill="black">235.6</text>
<text x="196.00" y="232.50" font-size="3.20" font-weight="normal" text-anchor="end" fill="black">78.4°</text>
<text x="76.00" y="236.70" font-size="3.20" font-weight="normal" text-anchor="start" fill="black">Right rail</text>
<text x="152.00" y="236.70" font-size="3.20" font-weight="normal" text-anchor="end" fill="black">Back R</text>
<text x="174.00" y="236.70" font-size="3.20" font-weight="normal" text-anchor="end" fill="black">227.2</text>
<text x="196.00" y="236.70" font-size="3.20" font-weight="normal" text-anchor="end" fill="black">74.4°</text>
<text x="76.00" y="240.90" font-size="2.50" font-weight="normal" text-anchor="start" fill="#555555">Down is along the leg&#39;s centre line, from the seat&#39;s underside. Square it round the leg to</text>
<text x="76.00" y="244.00" font-size="2.50" font-weight="normal" text-anchor="start" fill="#555555">where the drill enters. Angle is between the drill and the leg above it.</text>
</svg>
