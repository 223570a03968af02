attempt,ms,stage,depth_um,pressure_mbar,holding_uv,range,pulse,resistance_kohm,uncancelled_ff,access_kohm,cell_ff
1,40,bath,-100,200,0,wide,clean,2346,7139,,
1,80,bath,-100,200,0,wide,clean,2346,3605,,
1,120,bath,-100,200,0,wide,clean,2346,1794,,
1,160,bath,-100,200,0,wide,clean,2346,906,,
1,200,bath,-100,200,0,wide,clean,2346,393,,
1,240,bath,-100,200,0,wide,clean,2346,236,,
1,280,bath,-100,200,0,wide,clean,2346,148,,
1,320,bath,-100,200,0,wide,clean,2347,89,,
1,360,bath,-100,200,0,wide,clean,2346,21,,
1,400,bath,-100,200,0,wide,clean,2346,23,,
1,440,bath,-100,200,0,wide,clean,2346,-20,,
1,480,bath,-100,200,0,wide,clean,2346,12,,
1,520,bath,-100,200,0,wide,clean,2346,-10,,
1,560,bath,-100,200,0,wide,clean,2346,-14,,
1,600,bath,-100,200,0,wide,clean,2346,31,,
1,640,bath,-100,200,0,wide,clean,2347,-17,,
1,680,bath,-100,200,0,wide,clean,2346,3,,
1,720,bath,-100,200,0,wide,clean,2346,15,,
1,760,bath,-100,200,0,wide,clean,2347,-14,,
1,800,bath,-100,200,0,wide,clean,2346,-22,,
1,840,bath,-100,200,0,wide,clean,2346,50,,
1,880,bath,-100,200,0,wide,clean,2347,-60,,
1,920,bath,-100,200,0,wide,clean,2346,53,,
1,960,bath,-100,200,0,wide,clean,2347,-44,,
1,1000,bath,-100,200,0,wide,clean,2347,74,,
